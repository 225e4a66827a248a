# Reviews

## 2027-01-09, of commit 27f17a6

### Bugs, worst first
1. **An open hours form undoes someone else's correction, in a row that wasn't touched.**
   - *Input:* Grace opens on Mondays and Thursdays from 9:00 to 12:00. Ann presses "Change" on its hours. Bo corrects Monday to 2:00 to 4:00 PM. Ann changes only Thursday's closing to 1:00 PM, presses "I've seen the change", and then "Save and confirm".
   - *Right answer:* Monday stays at 2:00 to 4:00 PM, or Ann is told that her save would undo that. The notice that she accepted says "Go by what it says now", and she entered nothing for Monday. An address form that's open and untouched does take the new address.
   - *What it did:* The card showed the new Monday, but the form under it kept the old one. The save was accepted, and Monday went back to 9:00 to 12:00, as "Fresh" and "Confirmed today". So visitors are sent at hours that the pantry has just said are wrong. Seen in a scene and in Chromium.
2. **A closing that began about a year ago reads as a short one that's still to come.**
   - *Input:* On March 1, 2027, add a closing from 2026-03-25 to 2027-03-26, which is one slip in the year. Or, on January 9, 2027, add a real one from 2026-06-01 to 2027-06-30.
   - *Right answer:* The listing and the call sheet make it clear that the closing has begun, since the dates that people read should be the ones that the search goes by.
   - *What it did:* The first is "Closed Mar 25 to Mar 26" on the listing and in the call sheet's list, which is just what the volunteer meant. But the pantry counts as closed from today, and a search for Thursday, March 4 finds nothing. The second is "Closed Jun 1 to Jun 30" on the listing, for a pantry that's shut in January. Only the history has the years. The line does stand out on the listing, and the next opening is right.
3. **A phone link rings the wrong number if it's written with "(0)".**
   - *Input:* The phone number `+44 (0)20 7946 0958`.
   - *Right answer:* The link rings +442079460958, since that 0 is left out after a country code. NOTES.md's limits on phone links don't cover this.
   - *What it did:* The link rings +4402079460958.

### For the owner to decide
NOTES.md names each of these. I tried them, and they could hurt someone.
- **A longer trust period brings back old hours with no caution.** After a change to 730 days, a pantry that had been hidden for a year said "Open now", with "Confirmed 399 days ago" and no phone number. The settings page does say how many would come back.
- **A disabled coordinator's invitation still works.** Two days after the coordinator was disabled, the person whom they'd invited joined and changed an address. So a coordinator can leave themselves a way back in.
- **A neighborhood's last pantry can stay number 1 after "No answer",** under "Start at the top", so it may be rung again and again. This is NOTES.md's open question.
- **A stranger's reports reorder the calls.** Two reports, with no account, put two shown pantries ahead of a hidden one. One of the two was up to date.
- **The coverage table counts a pantry that's closed for weeks.** A neighborhood whose only pantry was closed from March 1 to 20 still had 1 for Monday and Thursday.
- **A phone link can ring too few digits or too many.** `312-555-FOOD` rings 312555, and `312-555-0142 9am-5pm` rings 31255501429. The form accepts both.
- **A confirmation that's dated ahead comes into force by itself.** Hours that were confirmed while the server's clock was five hours fast put their pantry in the directory five hours after the clock was put right, with no call. So they're trusted for as much longer as the clock was out.

Two more aren't in NOTES.md:
- A half-typed phone correction is lost at a reload with no notice, though hours, an address and a closing are quoted back.
- A phone link writes `+` as `%2B`. I had no phone on which to see whether that dials.

### Also tried, with nothing wrong
- **The built server:** a stranger on nine of the team's routes and on joining, 16 corrections at once from one revision (one was accepted), and a request that was repeated after `kill -9`. The call list and its wait were the same after that restart.
- **Size:** 2,000 pantries in 200 neighborhoods, some with 21 openings and 20 closings. A search and the call list took under 50 ms, the coverage table 0.5 s, and the call list drew in about 2 s.
- **A call sheet that's behind:** a correction by someone else while the script was still loading, the session had ended or the signal was gone, and just after a restart. Each time, the sheet said that the detail had changed.
- **The page in Chromium:** double clicks on "Remove", "I'm calling now" and "I've seen the change", leaving with unsaved typing, Back after signing out, and devices in far-off time zones.
- **Dates:** the page's results for 43 dates, on 22 pantries with random hours and special dates, against a separate calculation. Also bad and extreme dates in the page's address, and the history's order after a restart with the clock set back.
- **Accounts:** a coordinator inviting an address that's taken or that an invited admin has, and deleting an account that's in use.

I didn't try a real mail relay, or a phone whose clock is set back while it sleeps.

## 2027-01-09, a second review, of commit fd726cd
The code is as it was for the review above, so its three bugs still stand. This one looked elsewhere, and both of its bugs need an unusual start.

### Bugs, worst first
1. **After the data is restored, an open call sheet confirms someone else's change unasked.**
   - *Input:* Copy the data while Grace's address is 12 Mill St. Bo then corrects it to 1 Oak St, and Ann signs in, opens its sheet and presses "I'm calling now". The server is started on the copy, and Ann signs in again in the dialog over her sheet. Bo corrects the address to 9 Elm St, and Ann presses "Confirm".
   - *Right answer:* The sheet says that the address has changed, and her confirmation is refused until she has seen that. SPEC.md refuses one "if someone else has changed that detail since it appeared on their screen".
   - *What it did:* The card went from 1 Oak St to 12 Mill St to 9 Elm St with no notice. Her confirmation of 9 Elm St was accepted, and went in the history under her name. Before Bo's second correction, "Confirm" was refused with "Look at their change first", but there was no "I've seen the change" to press.
   - Seen on the built server in Chromium. `out/backup` can't be built here, so the copy was of a stopped server's folder. It also happens if her session outlasts the restore.
2. **A phone link runs a short number into what follows it, and cuts some long ones short.**
   - *Input:* The phone numbers `211 / 312-555-0142`, `211 (24 hours)` and `1•800•555•0142`.
   - *Right answer:* The links ring 211, 211 and 18005550142. NOTES.md says that a link "rings only the first number", and only excepts two with a space or a dash between them. `211 or 312-555-0142`, `312-555-0142 / 312-555-0199` and `312•555•0142` are all right.
   - *What it did:* They ring 2113125550142, 21124 and 1800555. `1/800/555/0142` rings 1800555 too.

### For the owner to decide
NOTES.md or README.md names each of these. I tried them, and they could hurt someone.
- **A search by date can fold that date's own hours away.** Grace has closings on March 4, 8 and 11, and one-off hours from 9:00 to 10:00 on March 15. A search for March 15 shows "Opens Monday, Mar 15 at 9:00 AM" and "Mondays 9:00 AM – 12:00 PM". The 10:00 closing is behind "Show 2 more dates", so a family may come at 11:00. In a search for any day, a four-week closing that was three days off was folded away behind three one-off hours.
- **A volunteer can make a change that no screen traces to them.** Bo renamed himself "аnn", with a Cyrillic а, corrected an address, and took his name back. The history reads as if Ann did it, and no screen has the author's id. After he confirmed the phone number 100 times, even an admin's call sheet had neither that entry nor the old address.
- **Clearing the time zone takes every closing off the listings, with no question.** A pantry that was closed from March 1 to 20 then showed just its usual hours, with "Confirmed today".
- **A server's clock that's ahead can erase a closing for good.** With the clock ten days fast on March 1, adding a special date cleared a closing for March 4 to 8. Once the clock was right, the listing said "Opens Thursday, Mar 4 at 9:00 AM", and the history had no removal.
- **A phone with no signal can say "Open now" after the deadline,** if its clock is set back while it sleeps. In a scene, it did so 50 minutes after. The hours had their caution, and the page said that it couldn't be brought up to date.

Three more aren't in NOTES.md:
- **Settings accepts the time zone "EST", which has no summer time.** It's a natural thing to type in New York. On March 22 at 12:30 PM there, a pantry that had closed at noon said "Open now, until 12:00 PM". It would be an hour out from March to November.
- A link to a neighborhood that has been removed says "No pantries", with a blank picker and no reason. It does offer "Try all neighborhoods".
- Hours can't end at midnight. 6:00 PM to 12:00 AM gets "The closing time has to be after the opening time", with no hint to enter 11:59 PM.

### Also tried, with nothing wrong
- **Mail, through a small relay on the loopback address:** a refused address and a stalled one among good ones, a relay that was down until after a restart, and no mail settings at all. An address that was refused stays "invited", and the page doesn't say that its mail failed.
- **Accounts:** two admins demoting each other at once, 30 times, the link of someone who was disabled while invited, and an ADMIN_EMAIL that an invited member has.
- **The data:** an upgrade from commit 115da89 with a visitor's tab and a call sheet open, a second server on the same folder, and a log that was cut in half. The last two didn't start, and said why.
- **Real keys in Chromium:** typing and retyping a search's date, a two-digit year, removing and adding rows of hours round a mistake, and a time zone that's typed but not chosen. Every zone that Chromium names is in the server's list.
- **A change under someone's hands:** a pantry taken off and put back under an open form, a correction under the "Mark as doubtful" dialog, a new row under "Remove", a second coordinator in Settings, and a jump from one call sheet to another by the browser's history.
- **Outages:** five minutes in the middle of a correction, a report with no signal, and a note that's typed while "No answer" is on its way.
- **Looks:** markup, Arabic and long names in a listing, searching a table of 129 pantries, and the directory and the team's screens at 340 pixels wide, where none ran off the side.

I didn't try a real phone, a relay that needs TLS or a login, or a browser that doesn't know the pantries' time zone.
