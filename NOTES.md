# Notes

## Open questions
None.

## Rules that always hold
Who may see and do what:
- A **graduate** sees their own offer and their own replies, and nothing else: nobody else's
  replies, no forecast, no rate and no recruiter's note.
- A **recruiter** sees every offer, reply and forecast. Only recruiters add or change intakes,
  offers, outcomes and notes.
- An **admin** is a recruiter who also gives out roles, reissues offers, says how many cases are
  enough, and starts and ends practice.
- A visitor sees only the sign-in form, and an account whose address holds no offer sees no data.

Replies:
- Nobody answers for me. Only the account with the offer's address can reply to it.
- I can answer only this month's check, and only before my joining date.
- What I said in an earlier month is never changed or erased. A reissue sets it aside as it was.
- I never see, and am never forecast by, what was said or left unsaid before an offer was reissued
  to me.

Offers:
- Silence never withdraws my offer. Time passing changes no offer, nobody can record an outcome
  before the joining date, and an offer can be deleted only in its first week, before any reply,
  note or outcome.
- After its first week or a reply, my offer leaves my address only by an admin's recorded reissue.
- A reissue ends an offer's first week, so its record is never lost.
- An address holds at most one offer, and every offer belongs to an intake.
- My joining date is never brought forward to less than 14 days away.
- Until my joining date has passed, either my new date has been mailed, or recruiters can see that it
  hasn't.
- A joining date can't move once an outcome has been recorded for it, and nor can that offer.
- No recorded outcome changes unless a recruiter has confirmed it.
- While an offer is mine, nothing that a recruiter does changes the days on which it has been
  asked, so it can't add or erase a silence in a month that's over.

Pasted lists:
- A refused list adds, moves and mails nobody.
- Pasting an accepted list again straight away changes nothing and mails nobody.
- A paste never changes an offer whose address isn't in it.
- A paste never creates an offer at an address that a reissue has left.

The forecast:
- People are grouped by their last two responses, in order, and silence is a response.
- A month that I can still answer isn't silence.
- A pattern's joining rate uses only people whose outcome is recorded.
- A pattern with too few past cases at a stage is listed as unknown there, and adds nothing to the
  forecast, however many it has at another.
- A rate for some months to go never depends on what an earlier graduate said, or left unsaid, in
  that month of theirs or later.
- A row of the track record never uses a response for its month or a later one, and its rates never
  use an intake that hadn't started before that month.
- An intake's workings add up to its forecast.
- Made-up people never feed a real forecast, and practice can't start while there's a real intake.

## Other rules
- Days and months are India's (UTC+5:30).
- A graduate creates their own account, with the address on their offer. Capitals don't matter.
- An offer's address can be edited only in its first week, before any reply, and the offer goes to
  whoever has the new one. A recruiter's own account shows the forecast, and not a check.
- An admin can **reissue** an offer before its joining date, to an address that holds none, with a
  reason of up to 500 characters. It keeps its name, college, intake and notes, and is counted once.
  Its holder is asked from that day, with no responses yet.
- A reissue sets aside every earlier reply and silence, this month's too. They feed no pattern,
  rate, chart or list, and no graduate sees them, even if the offer comes back to the same address.
- A profile shows recruiters each reissue: who, when, why, the old address and the replies set aside.
- A reissued offer can't be deleted or have its address edited, even by an admin. Its name and
  college can be edited, and it can be reissued again.
- A graduate's profile warns that their address may be wrong until someone has created an account
  with it, or has accepted an invitation to it.
- An intake can be deleted once it has no offers, and nobody can be added to one that has started.
- A note can be deleted only by its author, and can't be edited.
- An unanswered month is silence only if that offer's check was open for at least 7 days.
  An offer added on the 28th isn't silent for that month, though an answer would count.
- Days under a disabled account, or before an address is corrected in the first week, count toward
  silence like any others.
- Answering "withdrawing" doesn't end an offer. Its holder is still asked, and can change their mind.
- An upcoming intake's **stage** is its months to go: its joining month less this month, whatever the
  days. From its joining date, its stage is **final**.
- A final case is someone's last two responses before their joining date. For N months to go, count
  back N months from their own joining month, and take their last two responses before that month.
  With fewer than two, they aren't a case at that stage. Each person counts once per stage.
- People are grouped by their last two responses, including any answer this month. Wherever their
  rate is used or shown, it's from their intake's stage as that is now.
- Fewer than 10 past cases at a stage are too few. An admin can set that from 3 to 500.
- An intake's summary names its stage, and links to it on the Patterns screen. If that stage has no
  cases at all but a nearer one has, it says that there are no past cases this far ahead.
- The Patterns screen opens on final, and offers every stage to the furthest that has a case or an
  upcoming intake. An old link to a further one still opens it, with every pattern unknown.
- An intake's **track record** is its forecast as each month began, oldest first. It runs from the
  first month that began with anyone in it having two responses, whether or not they have an outcome,
  to this month or its joining month, whichever is earlier. With no rows, there's no table.
- A row takes each person's last two responses before that month, and leaves out anyone with fewer.
  Its rates are for that month's stage, from the intakes whose joining date was before that month.
  The joining month's row has 0 months to go, even if the intake joins on the 1st.
- A row has the month, the months to go, how many were counted and unknown, and the number expected,
  to a tenth. With nobody counted, it says "No forecast".
- Once any of an intake's outcomes is recorded, its rows have only the people who have one, and also
  say how many of those counted did join.
- The track record is worked out from today's records and settings, so a move, a new date, a reissue
  or a corrected outcome can change an old row. The screen says so.
- "How the method did" goes by final cases, from the intakes that started before that one.
- Someone who hasn't two responses yet is listed as too new, and kept out of the forecast.
- A reply can be changed until its month ends, and only the last one is kept.
- A **cooling** is an answer that's colder than the answer before it, or silence straight after
  "certain" or "wavering". Accepting the offer stands for a first "certain", so a first response of
  silence is one too.
- A cooling is **open** until there's a note since it, or a later answer is warmer than it. Any answer
  closes a silence. Deleting that note, or changing that answer back, opens it again.
- A silence dates from the end of its month. Changing a month's reply makes its cooling new again
  only if the answer gets colder.
- Until their joining date, anyone with an open cooling is on the **cooled list** once, as To do, for
  the newest of those. Anyone else is there as Done while their latest response is a cooling.
- Either row has the cooling's month, and the reason and comment of their newest reply, or says that
  they've never answered. An upcoming intake's count of the cooled is its rows of both kinds.
- A new joining date can't be in the past. If it has passed and is then put off, or an offer is
  moved to a later intake, the checks start again, and the time in between isn't silence.
- A new date or a move that makes anyone's date earlier is refused, even for an admin, unless it's
  at least 14 days after today. An intake with no offers is exempt. The refusal names the earliest
  day allowed, which for a date that's already nearer is that date, or today if it has passed.
- A graduate is mailed whenever their joining date changes, even if they've answered, and is asked to
  answer if their check is open and unanswered. A mail that's held up gives the date as it then is.
- A new date's mail is tried at least daily, even if it's refused, until the relay takes it or the
  joining date is over. It's still tried on that day. One refused address holds up no other.
- Meanwhile that graduate is **still to be told**. Their intake's summary counts each such person once,
  and links to a list of them, and their profile says so. Practice has nobody to be told.
- An outcome can be corrected or cleared. Once it's recorded, that person counts in their intake's
  forecast as what they did.
- If marking or clearing would change a recorded outcome, the recruiter is first asked, and told how
  many would change. Cancelling saves nothing, even for those who had none. Otherwise nothing is asked.
- A workings row's link lists just the people whom it counts: those with its pattern and no outcome.
- An intake has "no forecast yet" while nobody has joined and nobody still to come has a known
  pattern, however many no-shows are recorded.
- While any intake has some outcomes recorded and some not, the first screen and each upcoming intake's
  summary warn, above their figures, that the forecasts may be wrong. They name each such intake, with
  how many are left and a link to record them. No figure changes.
- The first screen's total is the sum of the whole numbers shown for each intake.
- A **pasted list** adds each address that holds no offer. An offer that's already in this intake is
  left as it is, and isn't mailed. "One graduate" refuses any address that holds an offer.
- A line is refused if its address holds no offer, and any offer was ever reissued away from it. The
  refusal gives the present address of the latest offer to leave. "One graduate" can still add that
  address, and a paste adds one that was only corrected or deleted in its first week.
- An offer in another intake is moved here if "Move anyone who's in another intake" is ticked, which
  it isn't to begin with. Otherwise its line is refused, naming that intake and the box.
- A move by a paste is like one from a profile. It's refused if the offer has an outcome or the notice
  is too short, and its holder keeps their replies and notes, and is mailed if their date changes.
- Each line is read by itself. Tabs and spaces at its end are ignored, and it's then split at tabs if it
  has one, and otherwise at commas. A stray quotation mark is refused.
- An offer keeps its name and college, whatever its line says, though every line has to be well formed.
- An address that's on two lines is refused at the second, whatever its capitals.
- A line that can't be carried out refuses the whole list, with its number and why. That's the first
  line that can't be read, or else the first that's refused. An intake that has started takes no list.
- A list has at most 1,000 people, each on one line, whether they're added, moved or already here.
  Afterward the recruiter is told how many were each.
- A graduate is mailed when their offer is added, corrected or reissued to their address, and on the
  1st and the 20th of each month unless they've answered, or their checks started that day.
- The address that a reissue leaves is mailed that it happened, but not the new address or the reason.
- **Practice** fills an empty app with made-up graduates, and enough history to forecast each of its
  upcoming intakes. It mails nobody about an offer, and ending it erases every intake, including
  those that were added meanwhile.
