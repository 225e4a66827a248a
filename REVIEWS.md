# Reviews

## 2027-01-09, of commit 27f17a6

### Bugs, worst first
1. **An open hours form undoes someone else's correction, in a row that wasn't touched.**
   - *Input:* Grace opens on Mondays and Thursdays from 9:00 to 12:00. Ann presses "Change" on its hours. Bo corrects Monday to 2:00 to 4:00 PM. Ann changes only Thursday's closing to 1:00 PM, presses "I've seen the change", and then "Save and confirm".
   - *Right answer:* Monday stays at 2:00 to 4:00 PM, or Ann is told that her save would undo that. The notice that she accepted says "Go by what it says now", and she entered nothing for Monday. An address form that's open and untouched does take the new address.
   - *What it did:* The card showed the new Monday, but the form under it kept the old one. The save was accepted, and Monday went back to 9:00 to 12:00, as "Fresh" and "Confirmed today". So visitors are sent at hours that the pantry has just said are wrong. Seen in a scene and in Chromium.
2. **A closing that began about a year ago reads as a short one that's still to come.**
   - *Input:* On March 1, 2027, add a closing from 2026-03-25 to 2027-03-26, which is one slip in the year. Or, on January 9, 2027, add a real one from 2026-06-01 to 2027-06-30.
   - *Right answer:* The listing and the call sheet make it clear that the closing has begun, since the dates that people read should be the ones that the search goes by.
   - *What it did:* The first is "Closed Mar 25 to Mar 26" on the listing and in the call sheet's list, which is just what the volunteer meant. But the pantry counts as closed from today, and a search for Thursday, March 4 finds nothing. The second is "Closed Jun 1 to Jun 30" on the listing, for a pantry that's shut in January. Only the history has the years. The line does stand out on the listing, and the next opening is right.
3. **A phone link rings the wrong number if it's written with "(0)".**
   - *Input:* The phone number `+44 (0)20 7946 0958`.
   - *Right answer:* The link rings +442079460958, since that 0 is left out after a country code. NOTES.md's limits on phone links don't cover this.
   - *What it did:* The link rings +4402079460958.

### For the owner to decide
NOTES.md names each of these. I tried them, and they could hurt someone.
- **A longer trust period brings back old hours with no caution.** After a change to 730 days, a pantry that had been hidden for a year said "Open now", with "Confirmed 399 days ago" and no phone number. The settings page does say how many would come back.
- **A disabled coordinator's invitation still works.** Two days after the coordinator was disabled, the person whom they'd invited joined and changed an address. So a coordinator can leave themselves a way back in.
- **A neighborhood's last pantry can stay number 1 after "No answer",** under "Start at the top", so it may be rung again and again. This is NOTES.md's open question.
- **A stranger's reports reorder the calls.** Two reports, with no account, put two shown pantries ahead of a hidden one. One of the two was up to date.
- **The coverage table counts a pantry that's closed for weeks.** A neighborhood whose only pantry was closed from March 1 to 20 still had 1 for Monday and Thursday.
- **A phone link can ring too few digits or too many.** `312-555-FOOD` rings 312555, and `312-555-0142 9am-5pm` rings 31255501429. The form accepts both.
- **A confirmation that's dated ahead comes into force by itself.** Hours that were confirmed while the server's clock was five hours fast put their pantry in the directory five hours after the clock was put right, with no call. So they're trusted for as much longer as the clock was out.

Two more aren't in NOTES.md:
- A half-typed phone correction is lost at a reload with no notice, though hours, an address and a closing are quoted back.
- A phone link writes `+` as `%2B`. I had no phone on which to see whether that dials.

### Also tried, with nothing wrong
- **The built server:** a stranger on nine of the team's routes and on joining, 16 corrections at once from one revision (one was accepted), and a request that was repeated after `kill -9`. The call list and its wait were the same after that restart.
- **Size:** 2,000 pantries in 200 neighborhoods, some with 21 openings and 20 closings. A search and the call list took under 50 ms, the coverage table 0.5 s, and the call list drew in about 2 s.
- **A call sheet that's behind:** a correction by someone else while the script was still loading, the session had ended or the signal was gone, and just after a restart. Each time, the sheet said that the detail had changed.
- **The page in Chromium:** double clicks on "Remove", "I'm calling now" and "I've seen the change", leaving with unsaved typing, Back after signing out, and devices in far-off time zones.
- **Dates:** the page's results for 43 dates, on 22 pantries with random hours and special dates, against a separate calculation. Also bad and extreme dates in the page's address, and the history's order after a restart with the clock set back.
- **Accounts:** a coordinator inviting an address that's taken or that an invited admin has, and deleting an account that's in use.

I didn't try a real mail relay, or a phone whose clock is set back while it sleeps.
