# Reviews

## 9 January 2027, at f31a042
One small bug. I found no wrong forecast, leak, lost data or panic.

**What I tried**
- In the built server, with a mail relay: 28 odd lists, and odd and look-alike addresses, both on offers and at sign-up. A stranger and a visitor, a repeated call, 16 racing pastes of 1,000, a kill and restart, and a relay that defers or refuses.
- In Chromium: pasting, and the first screen and list of graduates with 45,000 offers that had no replies.
- In scenes: a paste's lost reply across a restart, two graduates in one browser, a reissue under an open form, ticking outcomes across searches and filters, 120 started intakes, practice, and the cases below.
- Not tried: years of replies at full size. A scene that marks 26,000 outcomes at once ran out of the test runner's steps, so that's untried too.

### Bug: a tab further down a list gets a good first line refused
**Input.** Paste this into any upcoming intake, where ⇥ is a tab:

    Asha Rao, asha@example.com, NIT Trichy
    Bala K, bala@example.com, VIT
    Chitra M⇥chitra@example.com⇥COEP

That's a typed list with one row copied from a spreadsheet. A list that has only commas, and an unseen tab at the end of line 3, does the same.

**Right answer.** Add all three, or refuse line 3. NOTES.md says that a refusal names "the first line that can't be read", and why. Line 1 is the form's own example, and such a line is accepted without line 3.

**What it did.** "Line 1: Give a name, an email address and perhaps a college, and nothing more. Nobody was added or moved." The recruiter is sent to a line with nothing wrong, and nothing points to the tab.

### For the owner to decide
I saw each of these. None is clearly against the rules, but each could hurt someone. The worst come first.

1. **Should recruiters be told when a new date's mail is never sent?** Asha has answered March's check. Her date is brought forward from 15 September to 25 March, while the relay is down for 74 hours. By 24 March she has had no mail at all. One "552 Mailbox full" from the relay also ends that mail for good. Only the server's log says so.
2. **Should a paste add an address that an offer has left?** This is NOTES.md's open question. An offer is reissued from ahsa@ to asha@, and the old sheet is pasted again. It says "1 added", and the stranger at ahsa@ is mailed Asha's name and joining date, and can answer again. She's counted twice, and a week later neither offer can be deleted.
3. **Should an invitation stop a graduate from creating an account?** Asha holds an offer, and is also invited under People on 1 March. On 21 March she follows the offer's mail, and is refused and told to use her invitation, which has expired. "Forgot your password?" sends nothing. Unless someone invites her again, she's "Silent → Silent" by 1 May. README.md's "one limit" on silence doesn't cover this.
4. **Should a forecast warn that outcomes are only partly recorded?** Twenty people of one pattern reach their date, and the ten who came are marked first. The next intake's twenty, for 15 seats, then show "20 expected, likely 17 to 20, On course". Once the no-shows are marked, that's "10 expected, 5 short". SPEC.md asks for this rate, but the next intake's card gives no sign.
5. **Should withdrawing again be a cooling?** Asha says "withdrawing" in March, and gets a note. She says "certain" on 2 April, and changes that to "withdrawing" on 25 April. She isn't on the cooled list, so a recruiter who saw her "certain" isn't told.
6. **Should one known person be enough for a headline?** Nine say "certain" twice, which is unknown, and one is silent, at a rate of 0%. The card says "0 expected to join, likely 0 to 1" and "May be 10 short", with "9 kept out" in the legend.
7. **Should deleting an offer and adding it again need 14 days' notice?** On 5 March, Asha's four-day-old offer for 15 September is deleted, and she's pasted into an intake that joins on 6 March. Both are accepted, and her page has one day to go.
8. **Should these lists be read differently?**
   - `a@x.in, b@x.in, c@x.in` is accepted as one graduate at b@x.in, named "a@x.in", of the college "c@x.in".
   - `Asha, a@x.in, "VIT, Vellore"` is refused with "Check its quotation marks", though they match. So is a spreadsheet's row with the name `Ravi "Sonu" K`.
9. **Should a joining date have a limit?** With one intake on 31 December 9999, as a stand-in for "not decided", Patterns offers 95,677 stages and takes 5 seconds to open.

These limits are already written down, and behave as written:
- A graduate whom any recruiter has disabled becomes "Silent → Silent". One whose address is corrected on 31 March, after being added on the 25th, is listed next day as having never answered.
- Ending practice erases a real intake that was added meanwhile, with its replies.
- With the server's clock set back from 1 April to 31 March, a graduate can replace March's answer.

## 9 January 2027, again, at fe4aad6
No new bug. The code hasn't changed since the review above, so its bug and its questions still stand.

**What I tried,** keeping to what that review didn't
- Size: 66,000 offers with about a year of responses each, which a scratch build saved and the committed one served. The forecast, cooled list, summary and list of graduates each took under 0.6 s. In Chromium, marking 26,000 outcomes at once took under 2 s, and an open list didn't slow a graduate's answers.
- Mail: 50 bad addresses among 1,000, which the relay deferred, refused or hung on. Only hanging held up the rest. A kill during a round of 8,030 reminders, which a scratch build began at another hour, and during 20,000 new dates. Nobody was missed, and one mail came twice.
- Saved data: an upgrade from 0e0dec6, which has the first layout, a journal cut short, a linked folder, and two servers on one folder.
- Accounts: two admins demoting each other 200 times, invitations that were outranked, disabled or cancelled, and a replacement ADMIN_EMAIL.
- In Chromium: joining and answering at a phone's size, joining with odd addresses, what Back, another tab and the disk show after signing out, filters on odd college names, mangled links, and a Move dialog whose choice a colleague took away.
- In scenes: screens left open over midnight, and the cases below.
- Not tried: `out/backup`, Docker, and a relay that needs TLS or a login.

### For the owner to decide
I saw each of these. An owner could have wanted any of them, but each could hurt someone. The worst come first.

1. **Should replacing recorded outcomes ask first?** In story.tests, May's workings have one "Certain → Certain" person still to record. That row's link lists five, since it includes those who have an outcome. Ticking them all and pressing "Mark didn't join" replaces three "Joined", and says only "Saved for 5 graduates". The rate falls from 3 of 4 to 0 of 5, and the next intake's forecast from 3.0 to 0.7. No screen shows what the outcomes were.
2. **Should a mistaken move or date be undoable?**
   - Asha says "certain" twice, and her intake starts on 3 May. On 10 May, before her outcome is recorded, she's on a list pasted into September with the box ticked. She's mailed 3 September, can't be moved back, and can't be marked as joined. Marked in September, she's a "Silent → Silent" case who joined.
   - On 28 April, an intake's 3 May 2027 is changed to 3 May 2028. Changing it straight back is refused: "The earliest day allowed is 12 May 2027."
3. **Should someone be able to get a second offer in a later year?** Asha withdraws, and is recorded as "didn't join" in May 2027. In September 2028 she's hired for 2029. Adding her, pasting her and reissuing the old offer are all refused, and the paste says to clear her outcome. Doing that takes her no-show out of the rates. She then starts her new offer as "Withdrawing → Withdrawing", and as To do for March 2027.
4. **Should closing the browser sign a graduate out?** On a college's shared computer, a graduate signs in and quits Chromium without signing out. Whoever opens the site next sees their replies and comment, and "Change my answer". A session lasts 30 days, and the form neither says so nor offers a shorter one. Signing out left no trace of the reply.
5. **Should ending practice put back "Cases needed"?** An admin tries 3 during practice, and then presses "Erase it all". It stays at 3 for the real forecasts.
6. **Should a demoted recruiter's open screen be cleared?** With Cooled open, a recruiter is made a graduate. Forty seconds later the rows and comments are still there, though no newer reply arrives. Disabling them does hide the screen.
7. **Should these screens behave differently?**
   - Searching Cooled for "Another offer" gives "No results", though a row shows that reason. Searching for a comment in the same cell works.
   - One college name of 90 characters pushes the Outcome column out of view, in a window 1,280 pixels wide. That makes the slip in question 1 easier.
   - A note written on 9 January in India is dated 8 January for a reader in Los Angeles. NOTES.md says that days are India's.
