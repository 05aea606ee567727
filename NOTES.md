# Notes

## Open questions
The brief leaves these open. Each says what the app does for now. The first three can harm a
graduate, so please decide them before real graduates use it.

- **May a recruiter end an offer early?** There's no button for it, but there are two ways round
  that. If its holder has never replied, its address can be changed at any time, and they then see
  "There's no offer for your address yet". Or the offer can be moved to a new intake, whose date is
  brought forward to today, and recorded as "didn't join". The graduate isn't mailed about either.
  After the first week, both could need an admin instead.
- **Is a month silence if the graduate couldn't answer, or wasn't told that they could?** Yes, and
  it counts toward rates and the cooled list. That happens while the offer has a mistyped address,
  and while their account is disabled. It also happens when a date that has passed is put off just
  after the 20th, since the checks start again and no mail comes until the 1st. Instead, such months
  could be left out, and graduates could be mailed when their checks start again.
- **What if the wrong person replies?** Whoever has the address on an offer can reply, even a
  stranger at a mistyped one, or a recruiter who has entered their own. The offer then keeps that
  address, and can't be deleted. The right graduate can be given a second one, but both are
  forecast. Instead, an admin could be allowed to void an offer and its replies.
- **Which two responses make a past case?** A person's last two before their joining date, so each
  person counts once. Someone who is certain twice with six months to go is therefore given the
  rate of those who were certain twice at the very end. A forecast far ahead may be too hopeful,
  and the screen says so.
- **How few cases are too few?** Fewer than 10. An admin can set that from 3 to 500.
- **What about someone who hasn't two responses yet?** They have no pattern, so they're listed as
  too new and kept out of the forecast.
- **Does answering "withdrawing" end the offer?** No. The graduate is still asked each month and
  can change their mind. The forecast uses what others did after saying the same.
- **Has someone cooled if their very first check goes unanswered?** No. Accepting the offer stands
  for a "certain" only when a first answer is compared with it. So someone who never replies is
  forecast as silent, but is never on the cooled list. Instead, their first silence could list them.
- **Does someone stay on the cooled list until they're followed up?** No. Only their latest response
  counts. Someone who says "withdrawing" on the 31st and again on the 1st is listed for one night,
  and may never be called. Instead, they could stay until there's a note or a warmer answer.

## Rules that always hold
Who may see and do what:
- A **graduate** sees their own offer and their own replies, and nothing else: nobody else's
  replies, no forecast, no rate and no recruiter's note.
- A **recruiter** sees every offer, reply and forecast. Only recruiters add or change intakes,
  offers, outcomes and notes.
- An **admin** is a recruiter who also gives out roles, reissues offers, says how many cases are
  enough, and starts and ends practice.
- A visitor sees only the sign-in form, and an account whose address holds no offer sees no data.

Replies:
- Nobody answers for me. Only the account with the offer's address can reply to it.
- I can answer only this month's check, and only before my joining date.
- What I said in an earlier month is never changed or erased. A reissue sets it aside as it was.
- I never see, and am never forecast by, what was said or left unsaid before an offer was reissued
  to me.

Offers:
- Silence never withdraws my offer. Time passing changes no offer, nobody can record an outcome
  before the joining date, and an offer can be deleted only in its first week, before any reply,
  note or outcome.
- After its first week or a reply, my offer leaves my address only by an admin's recorded reissue.
- An address holds at most one offer, and every offer belongs to an intake.
- My joining date is never brought forward to less than 14 days away.
- A joining date can't move once an outcome has been recorded for it, and nor can that offer.
- While an offer is mine, nothing that a recruiter does changes the days on which it has been
  asked, so it can't add or erase a silence in a month that's over.

The forecast:
- People are grouped by their last two responses, in order, and silence is a response.
- A month that I can still answer isn't silence.
- A pattern's joining rate uses only people whose outcome is recorded.
- A pattern with too few past cases is listed as unknown, and adds nothing to the forecast.
- An intake's workings add up to its forecast.
- Made-up people never feed a real forecast, and practice can't start while there's a real intake.

## Other rules
- Days and months are India's (UTC+5:30).
- A graduate creates their own account, with the address on their offer. Capitals don't matter.
- An offer's address can be edited only in its first week, before any reply, and the offer goes to
  whoever has the new one. A recruiter's own account shows the forecast, and not a check.
- An admin can **reissue** an offer before its joining date, to an address that holds none, with a
  reason of up to 500 characters. It keeps its name, college, intake and notes, and is counted once.
  Its holder is asked from that day, with no responses yet.
- A reissue sets aside every earlier reply and silence, this month's too. They feed no pattern,
  rate, chart or list, and no graduate sees them, even if the offer comes back to the same address.
- A profile shows recruiters each reissue: who, when, why, the old address and the replies set aside.
- A reissue neither renews nor ends an offer's first week, and a reply that's set aside still rules
  out deleting the offer or editing its address. An offer that's deleted takes its reissues with it.
- A graduate's profile warns that their address may be wrong until someone has created an account
  with it, or has accepted an invitation to it.
- An intake can be deleted once it has no offers, and nobody can be added to one that has started.
- A note can be deleted only by its author, and can't be edited.
- An unanswered month is silence only if that offer's check was open for at least 7 days.
  An offer added on the 28th isn't silent for that month, though an answer would count.
- A reply can be changed until its month ends, and only the last one is kept.
- A **cooling** is an answer that's colder than the answer before it, or silence straight after
  "certain" or "wavering". Accepting the offer stands for a first "certain", so a first response of
  silence is one too.
- A cooling is **open** until there's a note since it, or a later answer is warmer than it. Any answer
  closes a silence. Deleting that note, or changing that answer back, opens it again.
- A silence dates from the end of its month. Changing a month's reply makes its cooling new again
  only if the answer gets colder.
- Until their joining date, anyone with an open cooling is on the **cooled list** once, as To do, for
  the newest of those. Anyone else is there as Done while their latest response is a cooling.
- Either row has the cooling's month, and the reason and comment of their newest reply, or says that
  they've never answered. An upcoming intake's count of the cooled is its rows of both kinds.
- A new joining date can't be in the past. If it has passed and is then put off, or an offer is
  moved to a later intake, the checks start again, and the time in between isn't silence.
- A new date or a move that makes anyone's date earlier is refused, even for an admin, unless it's
  at least 14 days after today. An intake with no offers is exempt. The refusal names the earliest
  day allowed, which for a date that's already nearer is that date, or today if it has passed.
- A graduate is mailed whenever their joining date changes, even if they've answered, and is asked to
  answer if their check is open and unanswered. A mail that's held up gives the date as it then is.
- An outcome can be corrected or cleared. Once it's recorded, that person counts in their intake's
  forecast as what they did.
- An intake has "no forecast yet" while nobody has joined and nobody still to come has a known
  pattern, however many no-shows are recorded.
- The first screen's total is the sum of the whole numbers shown for each intake.
- A pasted list is added whole or not at all, and has at most 1,000 people, each on one line.
- A graduate is mailed when their offer is added, corrected or reissued to their address, and on the
  1st and the 20th of each month unless they've answered, or their checks started that day.
- The address that a reissue leaves is mailed that it happened, but not the new address or the reason.
- **Practice** fills an empty app with made-up graduates. It mails nobody about an offer, and
  ending it erases every intake, including those that were added meanwhile.
