# Notes

## Rules that must always hold

### Who may do what
- A **visitor** needs no account. They can search the directory and report that a detail is wrong, but can't change a listing. They never see a volunteer's name, a note about a call, or anything about a hidden pantry except how many there are.
- A **volunteer** can also see every pantry, the call list and the history of calls. They can confirm a detail, correct it or mark it as doubtful, and add or remove special dates. Nobody becomes one without an invitation.
- A **coordinator** can also list pantries and take them off, manage neighborhoods, choose the settings, and invite or disable volunteers.
- An **admin** is a coordinator who also gives out roles, and can demote or disable any other admin.

### Freshness
- Confirming one detail never refreshes another. No special date or "No answer" makes a detail fresher, and "No answer" changes nothing that visitors see.
- A detail is dated by when it was confirmed. Nobody can choose that date.
- A pantry is *trustworthy* unless its hours or its address are past their deadline, doubtful or not yet confirmed. Visitors never see one that isn't, or that's been taken off.
- A pantry whose hours are past their deadline is never shown as open, even on a phone whose clock is steadily wrong.
- A new pantry's details are unconfirmed, and one that's put back stays hidden until someone confirms or corrects its hours.
- An aging detail always comes with a caution.
- A search finds every trustworthy pantry in its neighborhood that has hours on its weekday, or an opening on its date that hasn't ended, and no other.
- "Open now" is only shown while the pantry's hours and special dates say so. A pantry is never shown as open, or as opening, on a date that one of its closings covers.
- A phone link rings all of the number that's shown, and nothing else.

### Changes
- A *change* to a detail is correcting it to another value, or marking it as doubtful. Adding or removing a special date is a change to the hours. Starting the server on a copy of its data is a change to each detail that has been changed since the copy was made. Nothing else is one: not a confirmation, the same openings in another order, a special date's being over, or an ordinary restart.
- A volunteer can't confirm or change a detail that someone else has changed since it appeared on their screen, even if it has been changed back.
- Saving the hours never brings back an opening that someone else corrected, unless the volunteer enters it again.
- Every confirmation, and every change but a restore, goes in the pantry's history, which is never rewritten. An entry says who did what and when, under the name that its author had then.
- A visitor's report hides nothing. It lasts until a volunteer confirms, corrects or doubts that detail.
- A pantry is never deleted.

### The call list
- Every pantry that needs a call is on the list, just once, even while it's waiting. One that's been taken off isn't.
- A neighborhood's last trustworthy pantry that needs a call comes before every pantry that isn't one, even while it's waiting. Its neighbors that are on a break don't count.
- No wait lasts more than two hours from the latest "No answer".

## Other rules that a user would notice

### Trust periods
- Hours last 30 days, addresses 180 and phone numbers 90, until a coordinator chooses from 1 to 730. A day is 24 hours from the confirmation. The note for visitors has no deadline.
- A detail is *aging* for the last third of its period, and has expired from the moment of its deadline. A correction also confirms the new value, and a doubt ends its trust at once.
- A new trust period applies to earlier confirmations at once, so a longer one brings expired pantries back with no call.

### Hours and special dates
- Hours are weekly, or in certain weeks of the month, and can't run past midnight.
- All the pantries are in one time zone. Until a coordinator has chosen it, visitors aren't told what's open, and there are no special dates and no search by date. If it's cleared, the special dates that were saved come back when one is chosen.
- A *closing* has a first and a last date, both included, and may have a reason of up to 80 characters, which visitors see. Closings may overlap.
- *One-off hours* have a date, an opening time and a later closing time. Together, a date's one-off hours replace its usual ones. They're *cancelled* for as long as a closing covers that date.
- A special date is *over* after its last day, so today's one-off hours can be added, and are listed, after they've ended. One that's over leaves the listing and the call sheet's list, and can't be removed. Until then it stays unless a volunteer removes it, whatever happens to the hours or the pantry.
- One is refused if it ends before it starts, is over, ends more than 180 days after today, or repeats another's dates and times. A pantry can have 20 that aren't over, counting cancelled hours.
- If a closing's first and last dates are in different years, the listing and the call sheet give both years. The history always does.

### The search
- A search by weekday finds a pantry by its usual hours, weekly or not, even during a closing. It also finds one by one-off hours on that weekday which haven't ended and aren't cancelled. The usual hours on that weekday stand out.
- In place of a weekday, a visitor can choose a date from today to 180 days ahead. For any other date, the page says so, lists nothing and offers today. If an address has both a weekday and a date, the date counts.
- Pantries that are open come first, and then those that open soonest, however far off that is. That order and each listing's wording go by the openings on the chosen weekday or date, special dates included.
- If openings touch or overlap, "Open now" names the end of the last one.
- The caution on an opening that starts at or after the hours' deadline reads "May open Monday, Apr 5 at 9:00 AM. Not confirmed that far ahead."
- A listing has its special dates earliest first, apart from cancelled hours, which only the call sheet has. A closing that covers today stands out.
- With no tap, a listing shows its first three, and every one that covers today, one of the next six days, the date that was searched for or the date of the next opening that it names. A button counts and unfolds the rest, if there are any.
- A search in one neighborhood counts only that neighborhood's hidden pantries.
- A listing with no phone number doesn't offer to report one.
- Until the answer to a new search has come, the page says "Searching…" and lists nothing. With no signal, choosing the last search again brings its results back.
- A page with no signal still adds cautions, and drops a lapsed phone number, a special date that's over, a pantry whose openings for the search have ended, and a search for a date that has passed. When the clocks go forward or back, it stops saying what's open, and when the rest will be.

### The call list
- A pantry *needs a call* if any of its details isn't fresh, or a visitor has reported one.
- After the last trustworthy pantries that need a call, the list has those in a neighborhood with nothing to show, those that are shown and that visitors have reported, those in a neighborhood that could lose every pantry, those that are hidden, the rest that need a call, and then those that are up to date. Neighborhoods' last pantries head that group. Otherwise the earliest deadline for hours or an address is first in each, and an unconfirmed or doubtful one counts as earliest. That's each pantry's *usual* place.
- A neighborhood *could lose every pantry* if it has two or more trustworthy ones, and each of them has aging hours or an aging address. They all go in that group, except that a reported one stays among the reported.
- A pantry is *on a break* while closings cover today and all of the next six days. When its neighbors are given their groups and places, it doesn't count as trustworthy. Its own break doesn't move it.
- A pantry that's closed today says "Closed through Mar 28", with the last day of that unbroken run of closings.
- A pantry is *waiting* while it needs a call and its latest "No answer" is less than two hours old, by the server's clock. It needn't have needed a call when that was recorded. Only confirming or correcting one of its details after that ends the wait early, even if that detail is then doubted.
- While it's waiting, it drops to "Try again later", just above "Up to date", or to the end of the top group if it's its neighborhood's last. In either place, the wait that ends soonest is first, and ties keep their usual order. It's counted among those that need a call, and moves no other pantry to another group.
- Its row says when the wait ends, as in "Try again after 12:00 PM". Like the history's times, that's in the device's time zone. It then goes to its usual place with no reload, or once the page has a signal again.

### The call sheet
- After someone else's change to a detail, the volunteer has to press "I've seen the change", or open the sheet again by a link or a reload, before they can act on it. Going Back or Forward to it doesn't count, and nor does a restore that undoes the change.
- If the usual hours differ from those that an open form started from, that button starts the form again from the new ones, and says so if that clears any typing. Otherwise typing stays, and an address or a phone number that hasn't been typed in takes the new value.
- "I'm calling now" shows the team who is on the line for up to 15 minutes. Neither that nor a wait stops anyone from recording what they hear.
- "No answer" and "Finish the call" ask first if a note, a correction or a special date hasn't been saved.
- A sheet shows the newest 100 entries of the history, and only names whoever last checked a detail if that's among them.

### Pantries, neighborhoods and names
- A pantry that's taken off keeps its history, and its details go on aging. Nobody can confirm or change them, or its special dates, until it's put back.
- Putting it back marks its hours as doubtful if they have a confirmation, even an expired one. That's an ordinary doubt, under the coordinator's name. Putting back a pantry that isn't off changes nothing.
- A neighborhood can only be removed if it has no pantries, counting those that were taken off.
- The coverage table only counts usual hours.
- Two neighborhoods can't share a name, and nor can two pantries in one neighborhood, or two members, counting the invited and the disabled. Case, extra spaces, invisible characters and curly apostrophes don't make a name different. Two members who already share a name can keep it exactly as it is, or have their invitations sent again.

### Known limits
- An entry that was saved before entries kept names shows its author's current name.
- A detail that was last changed by a release from before revisions had ids is only known by its number of changes. So restoring one copy over another isn't noticed if that release changed it equally often in both, but differently.
- An admin who's added by ADMIN_EMAIL starts as "Admin" even if that's taken, so that nothing can block that way back in.
- A name that someone has given up is free for another member, so their entries can then read alike. Each still has its author's id.
- While a confirmation is dated over an hour ahead of the server's clock, it counts as unconfirmed. It counts as new once the clock catches up, unless someone has checked that detail meanwhile.
- While a "No answer" is dated ahead of the server's clock, its pantry isn't waiting, since the wait could then outlast two hours. It counts as new once the clock catches up, unless someone has got through or had no answer meanwhile.
- The only limit on visitors' reports is Stet's, of 100,000 a day from one address. A stranger can report every pantry that's shown, which puts them all ahead of the hidden ones. A repeat adds no report, but the server remembers each request for a day, which is about 50 MB at that limit.
- Disabling a coordinator doesn't cancel their invitations. Those work for their week, unless someone deletes them under People.
- A time zone such as "EST" has no summer time, so a coordinator should choose a city.
- Hours can't end at 12:00 AM. The latest is 11:59 PM.
- A link to a neighborhood that has been removed says "No pantries", with no reason.
- A half-typed correction to a phone number is lost at a reload.
- A look-alike letter from another alphabet makes a name different.
- Adding a special date clears away those that ended before yesterday in UTC, with no entry in the history. So while the server's clock is days ahead, it can clear away a closing for good.
