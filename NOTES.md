# Notes

## Open questions
- **Should a reissue end an offer's first week?** For now it doesn't. So if nobody has replied, a
  recruiter can still edit its address in what's left of that week, or delete the offer, and the
  record of the reissue goes with it. Instead, a reissued offer could refuse both.

## Rules that always hold
Who may see and do what:
- A **graduate** sees their own offer and their own replies, and nothing else: nobody else's
  replies, no forecast, no rate and no recruiter's note.
- A **recruiter** sees every offer, reply and forecast. Only recruiters add or change intakes,
  offers, outcomes and notes.
- An **admin** is a recruiter who also gives out roles, reissues offers, says how many cases are
  enough, and starts and ends practice.
- A visitor sees only the sign-in form, and an account whose address holds no offer sees no data.

Replies:
- Nobody answers for me. Only the account with the offer's address can reply to it.
- I can answer only this month's check, and only before my joining date.
- What I said in an earlier month is never changed or erased. A reissue sets it aside as it was.
- I never see, and am never forecast by, what was said or left unsaid before an offer was reissued
  to me.

Offers:
- Silence never withdraws my offer. Time passing changes no offer, nobody can record an outcome
  before the joining date, and an offer can be deleted only in its first week, before any reply,
  note or outcome.
- After its first week or a reply, my offer leaves my address only by an admin's recorded reissue.
- An address holds at most one offer, and every offer belongs to an intake.
- My joining date is never brought forward to less than 14 days away.
- A joining date can't move once an outcome has been recorded for it, and nor can that offer.
- While an offer is mine, nothing that a recruiter does changes the days on which it has been
  asked, so it can't add or erase a silence in a month that's over.

The forecast:
- People are grouped by their last two responses, in order, and silence is a response.
- A month that I can still answer isn't silence.
- A pattern's joining rate uses only people whose outcome is recorded.
- A pattern with too few past cases is listed as unknown, and adds nothing to the forecast.
- An intake's workings add up to its forecast.
- Made-up people never feed a real forecast, and practice can't start while there's a real intake.

## Other rules
- Days and months are India's (UTC+5:30).
- A graduate creates their own account, with the address on their offer. Capitals don't matter.
- An offer's address can be edited only in its first week, before any reply, and the offer goes to
  whoever has the new one. A recruiter's own account shows the forecast, and not a check.
- An admin can **reissue** an offer before its joining date, to an address that holds none, with a
  reason of up to 500 characters. It keeps its name, college, intake and notes, and is counted once.
  Its holder is asked from that day, with no responses yet.
- A reissue sets aside every earlier reply and silence, this month's too. They feed no pattern,
  rate, chart or list, and no graduate sees them, even if the offer comes back to the same address.
- A profile shows recruiters each reissue: who, when, why, the old address and the replies set aside.
- A reissued offer gets no new first week, and a reply that's set aside still rules out deleting the
  offer or editing its address.
- A graduate's profile warns that their address may be wrong until someone has created an account
  with it, or has accepted an invitation to it.
- An intake can be deleted once it has no offers, and nobody can be added to one that has started.
- A note can be deleted only by its author, and can't be edited.
- An unanswered month is silence only if that offer's check was open for at least 7 days.
  An offer added on the 28th isn't silent for that month, though an answer would count.
- Days under a disabled account, or before an address is corrected in the first week, count toward
  silence like any others.
- Answering "withdrawing" doesn't end an offer. Its holder is still asked, and can change their mind.
- A past case is someone's last two responses before their joining date, so each person counts once.
  A forecast far ahead may therefore be too hopeful, and the screen says so.
- Fewer than 10 past cases are too few. An admin can set that from 3 to 500.
- Someone who hasn't two responses yet is listed as too new, and kept out of the forecast.
- A reply can be changed until its month ends, and only the last one is kept.
- A **cooling** is an answer that's colder than the answer before it, or silence straight after
  "certain" or "wavering". Accepting the offer stands for a first "certain", so a first response of
  silence is one too.
- A cooling is **open** until there's a note since it, or a later answer is warmer than it. Any answer
  closes a silence. Deleting that note, or changing that answer back, opens it again.
- A silence dates from the end of its month. Changing a month's reply makes its cooling new again
  only if the answer gets colder.
- Until their joining date, anyone with an open cooling is on the **cooled list** once, as To do, for
  the newest of those. Anyone else is there as Done while their latest response is a cooling.
- Either row has the cooling's month, and the reason and comment of their newest reply, or says that
  they've never answered. An upcoming intake's count of the cooled is its rows of both kinds.
- A new joining date can't be in the past. If it has passed and is then put off, or an offer is
  moved to a later intake, the checks start again, and the time in between isn't silence.
- A new date or a move that makes anyone's date earlier is refused, even for an admin, unless it's
  at least 14 days after today. An intake with no offers is exempt. The refusal names the earliest
  day allowed, which for a date that's already nearer is that date, or today if it has passed.
- A graduate is mailed whenever their joining date changes, even if they've answered, and is asked to
  answer if their check is open and unanswered. A mail that's held up gives the date as it then is.
- An outcome can be corrected or cleared. Once it's recorded, that person counts in their intake's
  forecast as what they did.
- An intake has "no forecast yet" while nobody has joined and nobody still to come has a known
  pattern, however many no-shows are recorded.
- The first screen's total is the sum of the whole numbers shown for each intake.
- A pasted list is added whole or not at all, and has at most 1,000 people, each on one line.
- A graduate is mailed when their offer is added, corrected or reissued to their address, and on the
  1st and the 20th of each month unless they've answered, or their checks started that day.
- The address that a reissue leaves is mailed that it happened, but not the new address or the reason.
- **Practice** fills an empty app with made-up graduates. It mails nobody about an offer, and
  ending it erases every intake, including those that were added meanwhile.
