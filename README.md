# Still Planning to Join

A monthly check for graduates who hold job offers, and a forecast of how many will arrive.

- **Graduates** say each month whether they're certain, wavering or withdrawing. They see only their own replies, and are reminded by mail.
- **Recruiters** paste in each intake's offers, and later record who joined. They see each intake's forecast and how it was worked out, and a list of those who've cooled, with notes on following them up.
- **The forecast** groups people by their last two responses, counting silence, and gives each group the joining rate of earlier graduates with the same pattern. A pattern with too few past cases is listed as unknown and kept out.

NOTES.md has the rules, and the questions that the brief left open.

## Starting it
It needs Node 22.15 or later.

    ADMIN_EMAIL=you@example.com ADMIN_PASSWORD=a-long-password stet run --watch

Open http://127.0.0.1:8081, sign in, and press **Start practice** to see it with made-up graduates. To see a graduate's side, add another address to an intake, and create an account with it. `stet run` prints the mail, which has the code. An admin invites recruiters under People, and can demote or disable any other admin.

    stet prove            # proves the claims
    stet test --scripts   # runs the tests, and tries the built server. It needs Chromium and Python 3
    stet accept           # records the stored types, after they change

In src/, start with state.stet and rules.stet for the data, and access.stet for who sees it. responses.stet, rates.stet, forecast.stet and cooling.stet are the method, as pure functions. The page starts in site/src/app.stet.

## What's proved
No change to the saved data breaks these rules, apart from the admin's one that starts or ends practice. Real intakes can't be there when practice starts, and none of its intakes are left when it ends.
- Only the account with an offer's address writes its replies, and only for the current month, before the joining date. No reply is removed, and an offer that has one keeps its address.
- Only recruiters change intakes, offers and notes, so no background job can close an offer. No outcome is recorded before the joining date, and no offer is deleted after its first week.
- A joining date doesn't move into the past, or once it has outcomes.

Of the method, given each person's responses and outcome:
- A month with no reply is never read as an answer, and one that can still be answered isn't read as silence.
- A pattern is the last two responses, in order. Its rate counts exactly the people with that pattern whose outcome is recorded, and it's unknown exactly when they're too few.
- A forecast is those who've joined, plus the rate of each person with a known pattern whose outcome is still to come. Everyone else adds nothing, and nobody is lost or counted twice.
- Someone who was certain or wavering, and whose next response is colder or silence, has cooled. Someone whose latest response is "certain" hasn't.

## What's only tested
- That a graduate sees nobody else's replies, and no note or forecast. The compiler checks that only two functions can open a reply or a note, one for its owner and one for recruiters. Tests then make every query as an outsider, with a secret and without it, and compare the replies.
- That the changes which should be allowed are, and that the right date in India is used.
- Which months count as silence, gathering people's responses for the method, the rest of the cooled list, and the comparison of a finished intake with its forecast.
- The likely range. It's meant to hold about nine results in ten if graduates behave as earlier ones did. Its arithmetic is tested, and that promise isn't.
- Pasted lists, mail, and everything on the page.

That every offer has its intake, and every reply and note its offer, is checked on every change.

Forecasts are worked out afresh for each request. With 19,000 offers, the slowest screen's data took 0.1 s in a trial, and the server used about 110 MB.

## Parts of the page
Its tables are extra/data_table, apart from the grid of patterns, which is a fixed four by four with headings on both sides and nothing to sort. An intake's Summary and Graduates are links and not widgets/tabs, since each has an address. Lists are pasted, so there's no use for uploads, and the few intakes fit in a plain select, without a combobox. Stet has no part for charts, so the bars are drawn with CSS.

## Putting it online
Stet's pages are experimental, and `stet doc KNOWN.pages` lists their known bugs.

For a hosting service, run `stet release --verify --target x86_64-linux-gnu` and then `stet deploy docker`, which adds a Dockerfile and out/backup. Ship everything in out/, and give it these settings. `stet doc DEPLOY BACKUPS` has the rest.
- HOST=0.0.0.0 serves other machines, and PORT is 8080 by default. HOSTS lists the names that people call it by, separated by commas, such as notes.example.com or a router's nas.lan or nas.fritz.box. The server refuses any other, apart from an address or a local name such as localhost.
- STET_BEHIND_PROXY=https says that a proxy in front of it handles TLS. With no proxy, as on a local network, set it to `none`. Passwords and cookies then travel unencrypted.
- DATA is the folder that it saves in, which has to be on a disk that lasts. After the first start, set DATA_THERE=1, so that it won't start empty if that disk is missing. Back it up with `out/backup --from FOLDER --to NEW_FOLDER`, and never with cp.
- ADMIN_EMAIL and ADMIN_PASSWORD add an admin. Use an address that's yours, since its mail can reset the password. If no admin can sign in, a new address adds another.
- SMTP is the mail relay's HOST:PORT, and SMTP_LOGIN is user:password@HOST if it needs a login. MAIL_FROM is the sender's address, and SITE_URL is where a mail's links lead. Without these, no graduate can create an account or be reminded.
