# Still Planning to Join

A monthly check for graduates who hold job offers, and a forecast of how many will arrive.

- **Graduates** say each month whether they're certain, wavering or withdrawing. They see only their own replies, are reminded by mail, and are mailed if their joining date changes. That mail is tried until the relay takes it or the date has passed, and meanwhile recruiters see who is still to be told.
- **Recruiters** paste in each intake's offers, and later record who joined. A list can be pasted again as it changes, and can move people from other intakes. Recruiters see each intake's forecast, how it was worked out and its track record, and a list of those who've cooled, with notes on following them up. They're asked before a recorded outcome is changed, and warned while an intake's outcomes are only partly recorded.
- **Admins** can reissue an offer that went to the wrong address, which sets aside its responses so far.
- **The forecast** groups people by their last two responses, counting silence, and gives each group the joining rate of earlier graduates who had the same pattern at the same stage: with as many months to go, or finally once the intake has started. A pattern with too few past cases at that stage is listed as unknown and kept out.
- **The track record** is an intake's forecast as each month began, and later how many of those counted did join. It isn't saved, but worked out from today's records and settings, so a move, a new date, a reissue or a corrected outcome can change an old row.

NOTES.md has the rules, and any open question.

## Limits to know of
- **Silence can be unfair.** Days under a disabled account, or before an address is corrected in an offer's first week, still count toward it. So do days under an invitation: a graduate who was invited under People can't create an account, and once the invitation expires they need another.
- **A mistaken move or date may not be undoable.** Nobody can be moved back into an intake that has started, and a date that was under 14 days away can't be restored once it's put off.
- **Deleting an offer in its first week and adding it again** needs no notice, so it can bring a date forward to tomorrow.
- **An address holds one offer for good.** To hire a past no-show again at that address, their outcome has to be cleared and their offer moved. That takes them out of the rates, and carries over their old replies.
- **The cooled list misses a relapse within a month.** Someone who was withdrawing, says "certain" and changes it back that month isn't listed again.
- **One known person is enough for a headline,** so it can say 0 expected while most are kept out.
- **A pasted line of three addresses** is read as one graduate's name, address and college. A quoted cell can't follow a space, and a name can't have bare quotation marks in it.
- **A joining date has no upper limit,** and one that's centuries away makes Patterns slow.
- **Closing the browser doesn't sign anyone out.** A session lasts 30 days, so sign out on a shared computer. A recruiter who is demoted keeps what their open screen already shows.
- **Ending practice** erases any real intake that was added meanwhile, and leaves "Cases needed" as it was set.
- **On the screens,** searching Cooled doesn't find a reason, a very long college name can push the Outcome column out of view, and a note is dated in its reader's time zone.
- **A mail counts as sent once the relay takes it.** If it bounces later, the app doesn't hear of it.

## Starting it
It needs Node 22.15 or later.

    ADMIN_EMAIL=you@example.com ADMIN_PASSWORD=a-long-password stet run --watch

Open http://127.0.0.1:8081, sign in, and press **Start practice** to see it with made-up graduates. To see a graduate's side, add another address to an intake, and create an account with it. `stet run` prints the mail, which has the code. An admin invites recruiters under People, and can demote or disable any other admin.

    stet prove            # proves the claims
    stet test --scripts   # runs the tests, and tries the built server. It needs Chromium and Python 3
    stet accept           # records the stored types, after they change

In src/, start with state.stet and rules.stet for the data, and access.stet for who sees it. responses.stet, stages.stet, rates.stet, forecast.stet, groups.stet, track_record.stet and cooling.stet are the method, as pure functions, and the files that end in _lemmas only hold proofs. The page starts in site/src/app.stet.

## What's proved
The proofs take the word of Stet's store and sign-in, and say nothing of a call that panics.

**Privacy** (privacy.stet). What a graduate is sent about their account and their offer, and whether and why their answer is refused, depends only on their own account, offer, intake and replies, the time, and whether practice is on. Nobody else's offer, reply or outcome makes any difference to it, and nor does any note, any record of a reissue, or any reply that one set aside. This covers `account.me`, `checks.mine` and `checks.answer`. It doesn't cover signing in, mail, or how long a reply takes.

**Saved data** (rules.stet). Every change keeps these rules, except when an admin starts or ends practice. Practice starts only when there are no intakes, and leaves none when it ends.
- Only the account with an offer's address writes its replies, and only for the current month in India, before the joining date. A new answer replaces that month's reply. Otherwise a reply is never removed, though a reissue sets it aside, unchanged, for good.
- Only recruiters change intakes, offers and notes, so no background job can close an offer. No outcome is recorded before the joining date, and no offer is deleted after its first week, or with a reply, a note, an outcome or a reissue.
- After its first week, a reply or a reissue, an offer's address changes only by a reissue. Only an admin makes one, before the joining date, and it's recorded with who, when and the old address. That record is never changed or removed. The offer is left with no replies and is asked only from that day, and it keeps its name, college, intake and the day that it was added.
- No new date or move brings an offer's joining date forward to less than 14 days away. A new offer needs no such notice, even if it replaces one that was just deleted.
- Outside practice, whoever is given a new joining date is listed as still to be told it. No signed-in user's change takes them off that list, unless it deletes their offer.
- A joining date doesn't move into the past, or once it has outcomes, and an offer that has one isn't moved.
- A new offer is asked from that day, for an intake that's still to come. After that, only a reissue alters the days on which it has been asked, so no other change to it or to a joining date adds or erases a silence in a month that's over.
- A note is never edited, and only its author deletes it.

Two more rules hold even when practice starts or ends: every offer belongs to an intake, and every reply, note and reissue belongs to an offer. Only those two are also checked on the data that an earlier release saved.

**What a request saves.**
- A graduate's answer is accepted exactly when their joining date is still to come and their page is up to date, however long they've been silent. It's saved as they gave it, less any reason with "certain".
- Correcting an offer changes only its name, address and college. Recording an outcome changes only the outcomes of the offers that were named. A move or a new date changes nothing else about an offer but when it's asked.
- Recording changes or clears an outcome that's already recorded only if the request names that very outcome, and says that it was confirmed. That the page asks first is only tested.
- A reissue gives the offer to the address that was entered.

**A pasted list,** once its addresses and its tick box have been read, which is only tested:
- If it's accepted, everyone on it has an offer in that intake, and nobody else's offer changes. The three counts add up to the number of people on it.
- It never creates an offer at an address that a reissue has left.
- An existing offer changes only by being moved from another intake, and only if the box is ticked.
- If everyone on it is already in that intake, nothing changes and nobody is mailed. So pasting it again straight away does nothing.

**A new date's mail.** Its job reports a date as mailed only once the relay has taken a mail, and then takes off the list only that offer, and only if it's still waiting for that date.

**The method,** given the times in which each person was asked, their replies, their joining date and their outcome:
- Someone's responses have each month at most once, in order, with the answer that they gave. A month is silence exactly when it has no answer, its check was open on at least seven days, and it has closed. Whether they could sign in on those days, or had been mailed, makes no difference. This assumes that the server's clock is never set back past midnight.
- An intake's stage is its joining month less this month, and is final exactly from its joining date.
- A pattern is the last two responses, in order. Its rate at a stage counts exactly the people who had that pattern at that stage and whose outcome is recorded. It's unknown exactly when they're too few, however many it has at another stage.
- A rate for some months to go is the same whatever earlier graduates said, or left unsaid, in that month of theirs or later.
- A forecast is those who've joined, plus the rate of each person with a known pattern whose outcome is still to come. Everyone else adds nothing, and nobody is lost or counted twice.
- In what the server sends for an intake, the known groups and those who've joined add up to its forecast, and the unknown groups to the number that it calls unknown. Those whose outcome is still to come are in one group for each pattern.
- The number for the page's headline is the forecast, rounded, whenever anyone has joined or has a known pattern. It's never 0 when everyone still to come is kept out. But one known person is enough for a number, so it can be 0 while most are kept out.
- A track record has just the months that NOTES.md says, oldest first, and each row's figures are as it says too. A row is the same whatever anyone responded in its month or later, and its rates use no intake that hadn't started before that month. Recording the intake's own outcomes does change its rows, which then have only the people who have one.
- Someone is on the cooled list as To do or Done, or isn't listed, exactly as NOTES.md says, and for the right cooling. Whether a note came after a cooling is only tested. With no note, anyone whose responses are all silence, or whose last answer was "withdrawing", is To do however long ago that was. Nobody is on the list on or after their joining date.

## What's checked as it runs
The store refuses a change that gives an address a second offer, or a new account any address but the one that it signs in with. The compiler checks that only two functions can open a reply or a note, one for its owner and one for recruiters.

## What's only tested
- That a graduate is refused every export but those three and the ones for signing in, and that signing in tells them nothing. access.tests tries each export with each role, and plays scenes with a secret and without it. It can't make up a call that sets a password by a link. A new export is refused to graduates there until it's listed, and has to be added to privacy.stet by hand.
- Handing the saved rows to the method. Finding an intake's offers and an offer's replies is proved, but not that each screen is given the right ones and asks for its intake's stage, that the rates learn from every intake that has started, or that the cooled list misses nobody and agrees with each intake's count. model.tests compares those, each track record, a graduate's own history, the replies that a profile shows as set aside, and who is mailed, with a plain model over generated histories, and over one of two years.
- That recruiters' changes which should be allowed are, and that a new offer's name and college, a correction, a plan or a reissue's reason is saved as it was typed.
- Which stages Patterns offers, when a summary says that there are no past cases this far ahead, and that practice has the history for each of its intakes.
- Whether a note came after a cooling, the time that's kept for a reply, the reason and comment in a cooled row, the day that a refused date names, the order of lists, the charts' counts, and the comparison of a finished intake with its forecast.
- The likely range. It's meant to hold about nine results in ten if graduates behave as earlier ones did. That's tested on average, over made-up firms with one pattern and 10 or 200 past cases. At a given rate it can hold fewer, such as seven in ten with only three cases. It leaves out those who are kept out.
- Reading a pasted list and its tick box, that capitals in an address don't matter, which line is refused and why, which offer and address the refusal names after a reissue, each count by itself, and who is mailed. That a refused list adds, moves and mails nobody rests on the store, which saves nothing of a call that fails.
- That a new date's mail has the right date and is tried until it's taken or the date has passed, that nothing but its job takes someone off the list, and that each screen shows just those who are still to be told. notices.tests compares that with the mail that arrived, over generated changes, outages, refusals and restarts.
- Which intakes are warned of as half recorded.
- Roles, other mail, and everything on the page, including its rounding, the rows of the workings and whom their links list.

Forecasts are worked out afresh for each request. With 45,000 offers and up to a year of replies each, the slowest screen's data took about 0.3 s in a trial, and the server used up to 280 MB. With two years of replies each, that was 0.65 s and 340 MB. Giving an intake of 45,000 a new date, and queueing their mail, took 1.2 s, and moving 1,000 of them by a pasted list took 0.1 s.

## Parts of the page
Its tables are extra/data_table, apart from the grid of patterns, which is a fixed four by four with headings on both sides and nothing to sort. An intake's Summary and Graduates are links and not widgets/tabs, since each has an address. Lists are pasted, so there's no use for uploads, and the few intakes and stages fit in plain selects, without a combobox. Stet has no part for charts, so the bars are drawn with CSS.

## Putting it online
Stet's pages are experimental, and `stet doc KNOWN.pages` lists their known bugs.

For a hosting service, run `stet release --verify --target x86_64-linux-gnu` and then `stet deploy docker`, which adds a Dockerfile and out/backup. Ship everything in out/, and give it these settings. `stet doc DEPLOY BACKUPS` has the rest.
- HOST=0.0.0.0 serves other machines, and PORT is 8080 by default. HOSTS lists the names that people call it by, separated by commas, such as notes.example.com or a router's nas.lan or nas.fritz.box. The server refuses any other, apart from an address or a local name such as localhost.
- STET_BEHIND_PROXY=https says that a proxy in front of it handles TLS. With no proxy, as on a local network, set it to `none`. Passwords and cookies then travel unencrypted.
- DATA is the folder that it saves in, which has to be on a disk that lasts. After the first start, set DATA_THERE=1, so that it won't start empty if that disk is missing. Back it up with `out/backup --from FOLDER --to NEW_FOLDER`, and never with cp.
- ADMIN_EMAIL and ADMIN_PASSWORD add an admin. Use an address that's yours, since its mail can reset the password. If no admin can sign in, a new address adds another.
- SMTP is the mail relay's HOST:PORT, and SMTP_LOGIN is user:password@HOST if it needs a login. MAIL_FROM is the sender's address, and SITE_URL is where a mail's links lead. Without these, no graduate can create an account, be reminded or be told a new date.
