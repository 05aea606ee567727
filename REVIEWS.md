# Reviews

## 9 January 2027, at f31a042
One small bug. I found no wrong forecast, leak, lost data or panic.

**What I tried**
- In the built server, with a mail relay: 28 odd lists, and odd and look-alike addresses, both on offers and at sign-up. A stranger and a visitor, a repeated call, 16 racing pastes of 1,000, a kill and restart, and a relay that defers or refuses.
- In Chromium: pasting, and the first screen and list of graduates with 45,000 offers that had no replies.
- In scenes: a paste's lost reply across a restart, two graduates in one browser, a reissue under an open form, ticking outcomes across searches and filters, 120 started intakes, practice, and the cases below.
- Not tried: years of replies at full size. A scene that marks 26,000 outcomes at once ran out of the test runner's steps, so that's untried too.

### Bug: a tab further down a list gets a good first line refused
**Input.** Paste this into any upcoming intake, where ⇥ is a tab:

    Asha Rao, asha@example.com, NIT Trichy
    Bala K, bala@example.com, VIT
    Chitra M⇥chitra@example.com⇥COEP

That's a typed list with one row copied from a spreadsheet. A list that has only commas, and an unseen tab at the end of line 3, does the same.

**Right answer.** Add all three, or refuse line 3. NOTES.md says that a refusal names "the first line that can't be read", and why. Line 1 is the form's own example, and such a line is accepted without line 3.

**What it did.** "Line 1: Give a name, an email address and perhaps a college, and nothing more. Nobody was added or moved." The recruiter is sent to a line with nothing wrong, and nothing points to the tab.

### For the owner to decide
I saw each of these. None is clearly against the rules, but each could hurt someone. The worst come first.

1. **Should recruiters be told when a new date's mail is never sent?** Asha has answered March's check. Her date is brought forward from 15 September to 25 March, while the relay is down for 74 hours. By 24 March she has had no mail at all. One "552 Mailbox full" from the relay also ends that mail for good. Only the server's log says so.
2. **Should a paste add an address that an offer has left?** This is NOTES.md's open question. An offer is reissued from ahsa@ to asha@, and the old sheet is pasted again. It says "1 added", and the stranger at ahsa@ is mailed Asha's name and joining date, and can answer again. She's counted twice, and a week later neither offer can be deleted.
3. **Should an invitation stop a graduate from creating an account?** Asha holds an offer, and is also invited under People on 1 March. On 21 March she follows the offer's mail, and is refused and told to use her invitation, which has expired. "Forgot your password?" sends nothing. Unless someone invites her again, she's "Silent → Silent" by 1 May. README.md's "one limit" on silence doesn't cover this.
4. **Should a forecast warn that outcomes are only partly recorded?** Twenty people of one pattern reach their date, and the ten who came are marked first. The next intake's twenty, for 15 seats, then show "20 expected, likely 17 to 20, On course". Once the no-shows are marked, that's "10 expected, 5 short". SPEC.md asks for this rate, but the next intake's card gives no sign.
5. **Should withdrawing again be a cooling?** Asha says "withdrawing" in March, and gets a note. She says "certain" on 2 April, and changes that to "withdrawing" on 25 April. She isn't on the cooled list, so a recruiter who saw her "certain" isn't told.
6. **Should one known person be enough for a headline?** Nine say "certain" twice, which is unknown, and one is silent, at a rate of 0%. The card says "0 expected to join, likely 0 to 1" and "May be 10 short", with "9 kept out" in the legend.
7. **Should deleting an offer and adding it again need 14 days' notice?** On 5 March, Asha's four-day-old offer for 15 September is deleted, and she's pasted into an intake that joins on 6 March. Both are accepted, and her page has one day to go.
8. **Should these lists be read differently?**
   - `a@x.in, b@x.in, c@x.in` is accepted as one graduate at b@x.in, named "a@x.in", of the college "c@x.in".
   - `Asha, a@x.in, "VIT, Vellore"` is refused with "Check its quotation marks", though they match. So is a spreadsheet's row with the name `Ravi "Sonu" K`.
9. **Should a joining date have a limit?** With one intake on 31 December 9999, as a stand-in for "not decided", Patterns offers 95,677 stages and takes 5 seconds to open.

These limits are already written down, and behave as written:
- A graduate whom any recruiter has disabled becomes "Silent → Silent". One whose address is corrected on 31 March, after being added on the 25th, is listed next day as having never answered.
- Ending practice erases a real intake that was added meanwhile, with its replies.
- With the server's clock set back from 1 April to 31 March, a graduate can replace March's answer.
