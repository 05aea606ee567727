# Still Planning to Join

A firm hires students many months before they start, and some of them never arrive. This web app asks each of them once a month whether they're still coming. It forecasts how many will, from what earlier students did after giving the same answers.

## The words that it uses
- A **graduate** is someone who holds a job **offer**. The offer belongs to whoever creates an account with its email address.
- An **intake** is a group of offers with one **joining date**. It has started from that day. Days and months are India's.
- A **recruiter** enters the intakes and offers, can **move** an offer to another intake, and keeps **notes** on graduates. Once an intake has started, they record each graduate's **outcome**, which is whether that person joined.
- The **check** is the monthly question. A graduate's **reply** gives one of three **answers**: certain, wavering or withdrawing. None of them ends the offer.
- A month is **silence** if its check has closed unanswered, after being open on at least seven days. A **response** is an answer or a silence.
- A **pattern** is someone's last two responses, in order, such as "Certain → Silent". Someone with fewer is **too new**.
- An intake's **stage** is its months to go, which is its joining month less this month, or **final** once it has started.
- A **case** is an earlier graduate who had a pattern at a stage, and whose outcome is recorded. The pattern's **rate** at that stage is the share of its cases who joined. With fewer than ten cases, it's **unknown** there.
- An intake's **forecast** adds up its graduates' rates, and keeps out anyone who is unknown or too new. Its **summary** screen shows the **workings**, with a row for each pattern, and the **track record**, which is the forecast as each month began.
- A graduate has **cooled** if they've given a colder answer than before, or have gone quiet. Recruiters get a list of those to follow up.
- An **admin** is a recruiter who can also give out roles, change the ten cases to any number from 3 to 500, and **reissue** an offer. That gives it a new address, and sets aside its responses so far.
- **Practice** fills an empty app with made-up graduates, since a real firm waits months for its first forecast.
- The **relay** is the mail server that the app hands its mail to. A graduate whose joining date has changed is **still to be told** until the relay takes that mail.

NOTES.md has the exact rules, and any open question.

## Trying it
You need Stet, and Node 22.15 or later. This starts the server with its data in a scratch folder, and prints each mail instead of sending it:

    DATA=tmp/trial ADMIN_EMAIL=you@example.com ADMIN_PASSWORD=a-long-password stet run --watch

When it says so, open http://127.0.0.1:8081, and sign in with that address and password.

**See a forecast.** Do this first, since practice can't start once there's a real intake.
1. Press **Start practice**. The first screen now forecasts three intakes. It also warns that a fourth has outcomes still to record.
2. Open **Pune engineering** to see its workings and its track record.
3. Press **End practice**, and then **Erase it all**.

**Get a graduate's answer.**
1. Press **New intake**. Enter the name `Pune`, a joining date a few months away and `2` seats, and press **Add intake**.
2. Press **Add graduates**, and then **Paste a list**. Paste these lines, and press **Add all**:

   ```
   Asha Rao, asha@example.com, NIT Trichy
   Bala Iyer, bala@example.com, VIT Vellore
   ```

   The page says "2 added, 0 moved and 0 already here.", and the terminal prints a mail to each of them.
3. Press **Sign out**, and then **Create an account**. Enter `asha@example.com`, her name and the password `another-long-password`, and press **Join**.
4. The terminal prints a mail called "Your code to join". Enter its code, and press **Join** again.
5. Choose **Wavering**, and press **Send my answer**. The page says "Thank you. You said that you're wavering."
6. Sign out, and sign in as yourself. Pune's card says "1 of 2 have answered this month", and **Cooled** lists Asha. There's no forecast yet, since that takes two responses and some earlier outcomes.

To start over, stop the server and delete tmp/trial. In real use, an admin invites the recruiters under **People**, and can demote or disable any other admin there.

## Limits to know of
**Offers and dates**
- **A mistake may not be undoable.** Nobody can be moved back into an intake that has started, even to be marked as joined there. A date that was under 14 days away can't be restored once it's put off, and no copy is kept of an outcome that's replaced.
- **Deleting an offer in its first week and adding it again** needs no notice, so it can bring a date forward to tomorrow.
- **An address holds one offer for good.** To hire a past no-show again at that address, you have to clear their outcome and move their offer. That takes them out of the rates, and carries over their old replies.
- **A pasted line can be misread.** Three addresses are taken for one graduate's name, address and college. A quoted cell can't follow a space, and a name can't have bare quotation marks in it.
- **A joining date has no upper limit,** and one that's centuries away makes the Patterns screen slow.
- **Ending practice erases any real intake** that was added meanwhile, and leaves the number of cases needed as it was set.

**Responses and forecasts**
- **Silence can be unfair.** Days under a disabled account, or before an address is corrected in an offer's first week, count toward it. So do days under an invitation: a graduate who was invited under People can't create an account, and needs another invitation once that one expires.
- **The cooled list misses a relapse within a month.** Someone who was withdrawing, says "certain" and changes it back that month isn't listed again.
- **One known person is enough for a forecast,** so it can say 0 expected while most are kept out.
- **The track record isn't saved.** As its screen says, it's worked out from today's records and settings, so a move, a new date, a reissue or a corrected outcome can change an old row.
- **The server's clock is trusted.** If it's set back into last month, a graduate can replace that month's answer.

**Mail**
- **A mail counts as sent once the relay takes it.** If it bounces later, the app doesn't hear of it.
- **A crash can send a mail twice.**
- **A reminder or the notice of a reissue can be lost,** if the relay refuses it or is down for three days. Only the server's log says so.
- **A relay that hangs on some addresses holds up the other mail.**

**Screens**
- **Closing the browser doesn't sign anyone out.** A session lasts 30 days, so sign out on a shared computer. A recruiter who is demoted keeps what their open screen already shows.
- **There are a few rough edges.** Searching Cooled doesn't find a reason, a very long college name can push the Outcome column out of view, and a note is dated in its reader's time zone.

In a trial with 45,000 offers and two years of replies each, the slowest screen's data took 0.65 s, and the server used up to 340 MB. Giving 45,000 graduates a new date took 1.2 s.

## What's proved, and what's only tested
**Proved** means shown for every input, taking the word of Stet's store and sign-in, and leaving out calls that panic. Take any rule that isn't marked proved or checked below as **only tested,** including roles, most mail and the screens.

### Privacy
- **Proved:** What a graduate is sent about their account and offer, and why their answer is refused, depends only on their own records, the time, and whether practice is on. This doesn't cover signing in, mail or how long a call takes.
- **Checked by the compiler:** Only two functions can open a reply or a note, one for its owner and one for recruiters.
- **Only tested:** A graduate is refused every call that's for recruiters, and signing in tells them nothing. Those tests don't reach setting a password by a link.

### Replies, offers and dates
Starting or ending practice is exempt from these rules. It's proved to start only with no intakes, and to leave none.
- **Proved:** Only an offer's holder can reply, and only for this month, before their joining date. However long they've been silent, an answer from an up-to-date page is accepted. It replaces that month's reply, and no other reply is ever changed or erased.
- **Proved:** Only recruiters change intakes, offers and notes, so time alone closes no offer. A note is never edited, and only its author deletes it.
- **Proved:** No offer is deleted after its first week, or with a reply, a note, an outcome or a reissue. After that week, a reply or a reissue, its address changes only by a reissue, which an admin makes before the joining date and which is recorded for good. The offer is then left with no replies, and asked only from that day.
- **Proved:** No date moves into the past. No new date or move brings an offer's date forward to less than 14 days away, or adds or erases a silence in a month that's over.
- **Proved:** No outcome is recorded before the joining date, or changed unless the request says that this was confirmed. Once there's one, neither that date nor that offer moves.
- **Proved:** Correcting an offer changes only its name, address and college. A move or a new date changes only its intake and when it's asked, and recording changes only the outcomes that are named.
- **Proved:** Every offer belongs to an intake, and every reply, note and reissue to an offer. Only this rule is also checked on data that an earlier release saved.
- **Checked as it runs:** An address holds one offer at most, and a new account has the address that it signs in with.
- **Only tested:** The page asks before changing an outcome. Recruiters' changes that should be allowed are, and are saved as they were typed.

### Pasted lists
- **Proved:** Once a list is accepted, everyone read from it is in that intake, and pasting it again straight away changes nothing. An existing offer changes only by a move, if it's on the list and the box for moving is ticked. No offer is created at an address that a reissue has left.
- **Only tested:** The list and its box are read correctly, the right line is refused, each count is right, and the right people are mailed. A refused list changes nothing.

### A new date's mail
- **Proved:** Outside practice, whoever gets a new date is listed as still to be told. No signed-in user takes them off that list, except by deleting their offer, and the mail's job does so only once the relay has taken a mail.
- **Only tested:** That mail has the right date, and is tried until it's taken or the date has passed. Nothing else takes someone off the list, and the screens show just those on it.

### Forecasts and the cooled list
These proofs start from when each person was asked, their replies, their joining date and their outcome. They assume that the clock is never set back past midnight.
- **Proved:** Responses, patterns, stages and rates are exactly as defined above. A rate for some months to go never depends on what earlier graduates responded in that month of theirs or later.
- **Proved:** A forecast is those who've joined, plus the rate of each person with a known pattern and no outcome yet. Nobody is lost or counted twice, and the workings that the server sends add up to it.
- **Proved:** The track record's rows are as NOTES.md says, and none uses a response from its own month or later, or a rate from an intake that hadn't started before that month.
- **Proved:** Whether someone belongs on the cooled list is decided as NOTES.md says, and nobody is listed from their joining date.
- **Only tested:** Each screen is given the right records and stage, and the rates learn from every intake that has started. The cooled list misses nobody, and tells whether a note came after someone cooled.
- **Only tested:** The likely range beside a forecast holds about nine results in ten on average, if graduates behave as earlier ones did. With only three cases it can be seven in ten, and it leaves out those who are kept out.

## Working on it

    stet prove            # proves the claims
    stet test --scripts   # runs the tests, and tries the built server. It needs Chromium and Python 3
    stet accept           # records the stored types, after they change

In src/, start with state.stet and rules.stet for the data, and access.stet and privacy.stet for who sees it. The method is pure functions, in responses.stet, stages.stet, rates.stet, forecast.stet, groups.stet, track_record.stet and cooling.stet. The files that end in _lemmas only hold proofs. routes.stet lists the files that answer the page, which starts in site/src/app.stet. Both sides use share/. AGENTS.md says what to watch for.

The page's tables are extra/data_table, apart from the grid of patterns, which is a fixed four by four with nothing to sort. An intake's Summary and Graduates are links and not widgets/tabs, since each has an address. Lists are pasted, so there's no use for uploads, and the few intakes and stages fit in plain selects, without a combobox. Stet has no part for charts, so the bars are drawn with CSS.

## Putting it online
Stet's pages are experimental, and `stet doc KNOWN.pages` lists their known bugs.

For a hosting service, run `stet release --verify --target x86_64-linux-gnu` and then `stet deploy docker`, which adds a Dockerfile and out/backup. Ship everything in out/, and give it these settings. `stet doc DEPLOY BACKUPS` has the rest.
- HOST=0.0.0.0 serves other machines, and PORT is 8080 by default. HOSTS lists the names that people call it by, separated by commas, such as notes.example.com or a router's nas.lan or nas.fritz.box. The server refuses any other, apart from an address or a local name such as localhost.
- STET_BEHIND_PROXY=https says that a proxy in front of it handles TLS. With no proxy, as on a local network, set it to `none`. Passwords and cookies then travel unencrypted.
- DATA is the folder that it saves in, which has to be on a disk that lasts. After the first start, set DATA_THERE=1, so that it won't start empty if that disk is missing. Back it up with `out/backup --from FOLDER --to NEW_FOLDER`, and never with cp.
- ADMIN_EMAIL and ADMIN_PASSWORD add an admin. Use an address that's yours, since its mail can reset the password. If no admin can sign in, a new address adds another.
- SMTP is the mail relay's HOST:PORT, and SMTP_LOGIN is user:password@HOST if it needs a login. MAIL_FROM is the sender's address, and SITE_URL is where a mail's links lead. Without these, no graduate can create an account, be reminded or be told a new date.

The tests don't try out/backup, the Dockerfile, or a relay that needs TLS or a login, so try those before you rely on them.
