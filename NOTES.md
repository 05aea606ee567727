# Notes

README.md explains the words used here.

## Open questions
None.

## Rules that always hold
Who may see and do what:
- A graduate sees their own offer and their own replies, and nothing else: nobody else's replies, no
  forecast, no rate and no recruiter's note.
- A recruiter sees every offer, reply and forecast. Only recruiters add or change intakes, offers,
  outcomes and notes.
- Only an admin gives out roles, reissues offers, says how many cases are enough, and starts and ends
  practice.
- A visitor sees only the sign-in form, and an account whose address holds no offer sees no data.

Replies:
- Nobody answers for me. Only the account with the offer's address can reply to it.
- I can answer only this month's check, and only before my joining date.
- What I said in an earlier month is never changed or erased.
- A reissue sets aside every earlier reply and silence as it was, this month's too. They feed no
  pattern, rate, chart or list, and no graduate sees them, even if the offer comes back to the same
  address.
- While an offer is mine, nothing that a recruiter does changes the days on which it has been asked,
  so it can't add or erase a silence in a month that's over.

Offers:
- Silence never withdraws my offer. Time passing changes no offer, and nobody can record an outcome
  before the joining date.
- An offer can be deleted, or have its address edited, only in its first week and before any reply. A
  note or an outcome also rules out deleting it. A reissue ends that week, even for an admin, so its
  record is never lost. From then on, my offer leaves my address only by an admin's recorded reissue.
- An address holds at most one offer, and every offer belongs to an intake.
- No new date or move brings my joining date forward to less than 14 days after today, even for an
  admin. The refusal names the earliest day allowed, which for a date that's already nearer is that
  date, or today if it has passed. An intake with no offers needs no notice.
- Until my joining date has passed, either my new date has been mailed, or recruiters can see that I'm
  still to be told. The intake's summary counts me once and links to a list, and my profile says so.
  The mail is tried at least daily through the joining date, even if it's refused, and a refusal
  holds up nobody else's. It gives the date as it then is, and asks me to answer if my check is open
  and unanswered.
- A joining date can't move once an outcome has been recorded for it, and nor can that offer.
- A recorded outcome is corrected or cleared only once a recruiter has been told how many would
  change, and has confirmed it. Cancelling saves nothing, even for those who had none. If none would
  change, nothing is asked.

Pasted lists:
- A refused list adds, moves and mails nobody.
- Pasting an accepted list again straight away changes nothing and mails nobody.
- A paste never changes an offer whose address isn't in it.
- A paste never creates an offer at an address that a reissue has left, though "One graduate" can. The
  line's refusal gives the present address of the latest offer to leave.

The forecast:
- People are grouped by their last two responses, in order, and silence is a response.
- A month that I can still answer isn't silence.
- A pattern's joining rate uses only people whose outcome is recorded.
- A pattern with too few past cases at a stage is listed as unknown there, and adds nothing to the
  forecast, however many it has at another.
- A rate for some months to go never depends on what an earlier graduate said, or left unsaid, in that
  month of theirs or later.
- A row of the track record never uses a response for its month or a later one, and its rates never
  use an intake that hadn't started before that month.
- An intake's workings add up to its forecast.
- Made-up people never feed a real forecast, and practice can't start while there's a real intake.

## Other rules
Offers and intakes:
- Capitals in an address don't matter. "One graduate" refuses any address that holds an offer.
- A recruiter's own account shows the forecast, and not a check.
- A graduate who answers "withdrawing" is still asked, and can change their mind.
- An offer's name and college can be edited at any time.
- A reissue needs an address that holds no offer, and a reason of up to 500 characters. The offer keeps
  its name, college, intake and notes, is counted once, and can be reissued again.
- A profile shows recruiters each reissue: who, when, why, the old address and the replies set aside.
- A profile warns that the address may be wrong until someone has created an account with it, or has
  accepted an invitation to it.
- An intake can be deleted once it has no offers, and nobody can be added to one that has started.
- If a joining date has passed and is then put off, or its offer is moved to a later intake, the checks
  start again, and the time in between isn't silence.

Pasted lists:
- A list has at most 1,000 people, each on one line. Afterward the recruiter is told how many were
  added, moved and already here.
- Each line is read by itself. Tabs and spaces at its end are ignored, and it's then split at tabs if
  it has one, and otherwise at commas. A stray quotation mark is refused. A line of headings is skipped
  above the first graduate.
- An address that holds no offer is added. An offer that's already in this intake is left as it is, and
  isn't mailed.
- An offer in another intake is moved here if "Move anyone who's in another intake" is ticked, which it
  isn't to begin with. Otherwise its line is refused, naming that intake and the box. The move follows
  the same rules as one from a profile, and its holder keeps their replies and notes.
- An offer keeps its name and college, whatever its line says, though every line has to be well formed.
- An address that's on two lines is refused at the second.
- One refused line refuses the whole list, with its number and why. That's the first line that can't be
  read, or else the first that's refused. An intake that has started takes no list.

Mail:
- A graduate is mailed when their offer is added, corrected or reissued to their address, and on the
  1st and the 20th of each month unless they've answered, or their checks started that day.
- The address that a reissue leaves is mailed that it happened, but not the new address or the reason.
- Practice mails nobody about an offer, and has nobody to be told.

Rates and forecasts:
- An answer counts as soon as it's given, even in a month that's too short for silence. Wherever
  someone's rate is used or shown, it's from their intake's stage as that is now.
- A final case is someone's last two responses before their joining date. For N months to go, count
  back N months from their own joining month, and take their last two responses before that month.
  With fewer than two, they aren't a case at that stage. Each person counts once per stage.
- An intake has "no forecast yet" while nobody has joined and nobody still to come has a known pattern,
  however many no-shows are recorded.
- The first screen's total is the sum of the whole numbers shown for each intake.
- While any intake has some outcomes recorded and some not, the first screen and each upcoming intake's
  summary warn, above their figures, that the forecasts may be wrong. They name each such intake, with
  how many are left and a link to record them.
- A summary names its stage, and links to it on the Patterns screen. If that stage has no cases at all
  but a nearer one has, it says that there are no past cases this far ahead.
- A workings row's link lists just the people whom it counts: those with its pattern and no outcome.
- "How the method did" goes by final cases, from the intakes that started before that one.
- The Patterns screen opens on final, and offers every stage to the furthest that has a case or an
  upcoming intake. A link to a further one opens it, with every pattern unknown.
- Practice has enough history to forecast each of its upcoming intakes.

The track record:
- It runs, oldest first, from the first month that began with anyone in the intake having two
  responses, whether or not they have an outcome, to this month or the joining month, whichever is
  earlier. With no rows, there's no table.
- A row takes each person's last two responses before that month, and leaves out anyone with fewer. Its
  rates are for that month's stage, from the intakes whose joining date was before that month. The
  joining month's row has 0 months to go, even if the intake joins on the 1st.
- A row has the month, the months to go, how many were counted and unknown, and the number expected, to
  a tenth. With nobody counted, it says "No forecast".
- Once any of an intake's outcomes is recorded, its rows have only the people who have one, and also
  say how many of those counted did join.

The cooled list:
- A **cooling** is an answer that's colder than the answer before it, or silence straight after
  "certain" or "wavering". Accepting the offer stands for a first "certain", so a first response of
  silence is one too.
- A cooling is **open** until there's a note since it, or a later answer is warmer than it. Any answer
  closes a silence. Deleting that note, or changing that answer back, opens it again.
- A silence dates from the end of its month. Changing a month's reply makes its cooling new again only
  if the answer gets colder.
- Until their joining date, anyone with an open cooling is listed once, as To do, for the newest of
  those. Anyone else is listed as Done while their latest response is a cooling.
- Either row has the cooling's month, and the reason and comment of their newest reply, or says that
  they've never answered. An upcoming intake's count of the cooled is its rows of both kinds.
