# Notes

## Rules that must always hold

### Who may do what
- A **visitor** needs no account. They can search the directory and report that a detail is wrong, but can't change a listing.
- A **volunteer** can also see every pantry, the call list and the history of calls. They can confirm a detail, correct it or mark it as doubtful, and add or remove special dates.
- A **coordinator** can also list pantries and take them off, manage neighborhoods, set the trust periods, and invite or disable volunteers.
- An **admin** is a coordinator who also gives out roles.
- Nobody becomes a volunteer without an invitation.
- Visitors never see a volunteer's name, a note about a call, or anything about a hidden pantry except how many there are.

### Freshness
- Confirming one detail never refreshes another.
- A detail is dated by when it was confirmed. Nobody can choose that date.
- A new pantry's details are unconfirmed, so it's hidden until someone has checked them.
- A pantry whose hours are past their deadline is never shown as open, even on a phone whose clock is steadily wrong.
- Visitors never see a pantry whose hours or address are past their deadline, doubtful or not yet confirmed.
- A pantry that's put back stays hidden until someone confirms or corrects its hours.
- An aging detail always comes with a caution.
- A search finds every trustworthy pantry in its neighborhood that has hours on its weekday, or an opening on its date that hasn't ended, and no other.
- "Open now" is only shown while the pantry's hours and special dates say so.
- A pantry is never shown as open, or as opening, on a date that one of its closings covers.
- No special date makes a detail fresher, or shows visitors anything about a hidden pantry.

### Phone links
- A phone link rings all of the number that's shown, and nothing else. README.md says which numbers are links.

### Calls
- A confirmation is refused if someone else has changed that detail since it appeared on the volunteer's screen, even if they've changed it back, and even across a restore. So is a correction or a doubt, and so is adding or removing a special date, which is a change to the hours.
- Saving the hours never brings back an opening that someone else corrected, unless the volunteer enters it again.
- On the call list, a neighborhood's last trustworthy pantry that needs a call comes before every pantry that isn't one, even while it's waiting. Its neighbors that are on a break don't count.
- Every pantry that needs a call is on the call list, just once, even while it's waiting. One that's been taken off isn't.
- No wait lasts more than two hours from the latest "No answer".
- "No answer" makes no detail fresher, and changes nothing that visitors see.
- Every change to a detail goes in the pantry's history, which says who did what and when, and is never rewritten.
- No change of name alters whom a new entry in the history names. Wherever it's shown, it has the name that its author had then.
- A visitor's report hides nothing. It lasts until a volunteer confirms, corrects or doubts that detail.
- A pantry is never deleted.

## Other rules that a user would notice
- Hours last 30 days, addresses 180 and phone numbers 90, until a coordinator chooses from 1 to 730. A day is 24 hours from the confirmation.
- A new trust period applies to earlier confirmations at once, so a longer one brings expired pantries back with no call.
- A pantry is *trustworthy* while its hours and its address are. A lapsed phone number is only left off its listing.
- A detail is *aging* for the last third of its period, and has expired from the moment of its deadline.
- A correction also confirms the new value. Marking a detail as doubtful ends its trust at once.
- Correcting a detail or marking it as doubtful is a change, and confirming it isn't. If two volunteers confirm the same hours, both are accepted.
- Starting the server on a copy of its data is a change to each detail that has been changed since the copy was made. An ordinary restart is no change.
- When someone else changes a detail on an open call sheet, the volunteer has to press "I've seen the change", or open the sheet again by a link or a reload, before they can act on it. Going Back or Forward to it doesn't count as opening it again.
- If the usual hours differ from those that an open form started from, "I've seen the change" starts the form again from the new ones, and says so if that clears any typing. Otherwise the typing stays, as it does in every other form.
- A pantry *needs a call* if any of its details isn't fresh, or a visitor has reported one.
- A neighborhood's last trustworthy pantry only goes to the top of the call list when it needs a call. Until then it's first among those that are up to date.
- After the last trustworthy pantries, the call list has those in a neighborhood with nothing to show, those that are shown and that visitors have reported, those in a neighborhood that could lose every pantry, those that are hidden, and then the rest that need a call. Within each group, the earliest deadline for hours or an address is first, and an unconfirmed or doubtful one counts as earliest. That's each pantry's *usual* place, which it leaves while it's waiting.
- A neighborhood *could lose every pantry* if it has two or more trustworthy ones, and each of them has aging hours or an aging address. They all go in that group, except that a reported one stays among the reported.
- "I'm calling now" shows the team who is on the line for up to 15 minutes, and locks nothing.
- "No answer" and "Finish the call" ask first if a note, a correction or a special date hasn't been saved.
- A call sheet shows the newest 100 entries of a pantry's history.
- Hours are weekly, or in certain weeks of the month, and can't run past midnight. A search by weekday includes both kinds.
- If openings touch or overlap, "Open now" names the end of the last one.
- An opening that starts at or after the hours' deadline reads as a caution, as in "May open Monday, Apr 5 at 9:00 AM. Not confirmed that far ahead." The listing keeps its place.
- All the pantries are in one time zone. Visitors aren't told what's open now until a coordinator has chosen it.
- A page goes by the server's time, counted on from its last answer. README.md has the rule for a phone's clock that's reset.
- When the clocks go forward or back, a page that can't reach the server stops saying what's open, and when the rest will be.
- Until the answer to a new search has come, the page says "Searching…" and lists nothing. With no signal, choosing the last search again brings its results back.
- A search in one neighborhood counts only that neighborhood's hidden pantries.
- Visitors see the pantries that are open first, and then those that open soonest.
- The note for visitors has no deadline.
- A pantry that's taken off keeps its history, and its dates go on aging.
- Putting a pantry back marks its hours as doubtful if they have a confirmation, even an expired one. That's just as on the call sheet, so it goes in the history under the coordinator's name, and answers a report of the hours. The address and phone number keep their dates. Putting back a pantry that isn't off changes nothing.
- Two neighborhoods can't share a name, and nor can two pantries in one neighborhood. Case, extra spaces, invisible characters and curly apostrophes don't make a name different. A neighborhood can only be removed if it has no pantries, counting those that were taken off.
- A member can't be renamed or invited under a name that reads the same as another's, in that same sense, counting invited and disabled members. Two who already share a name can keep it exactly as it is, or have their invitations sent again.

### Waiting after "No answer"
- A pantry is *waiting* while it needs a call and its latest "No answer" is less than two hours old, by the server's clock. It needn't have needed a call when that was recorded.
- Confirming or correcting any of its details after that "No answer" ends the wait, even if that detail is then doubted. Nothing else ends it early, and only another "No answer" makes it longer.
- Its row says when the two hours are up, as in "Try again after 12:00 PM". Like the history's times, that's in the device's time zone.
- It drops to "Try again later", just above "Up to date". A neighborhood's last trustworthy pantry only drops to the end of the top group. In either place, the wait that ends soonest is first, and ties keep their usual order.
- When the wait ends, it goes to its usual place with no reload. A page with no signal keeps its last list until the signal is back.
- It still counts among those that need a call, and its wait changes no other pantry's group. Anyone may still ring it and record what they hear.

### Special dates
- A *closing* has a first and a last date, both included, and may have a reason of up to 80 characters, which visitors see. Closings may overlap.
- *One-off hours* have a date, an opening time and a later closing time. Together, a date's one-off hours replace its usual ones. They're *cancelled* for as long as a closing covers that date.
- Dates go by the pantries' time zone. Without one, there are no special dates and no search by date. If the zone is cleared, those that were saved come back when one is chosen.
- A special date is *over* after its last day, so today's one-off hours can be added, and are listed, after they've ended. One that's over leaves the listing and the call sheet's list, which isn't a change, and it can't be removed.
- One is refused if it ends before it starts, is over, ends more than 180 days after today, or repeats another's dates and times. A pantry can have 20 that aren't over, counting cancelled hours. One that's taken off can't have any added or removed.
- Adding or removing one goes in the history, with its dates. It confirms nothing and answers no report.
- Special dates stay when the hours are confirmed, corrected or doubted, and when the pantry is taken off or put back.
- "Open now", "Opens", "May open" and the order of the results follow them, however far off the next opening is.
- A listing shows them earliest first, apart from cancelled hours, which only the call sheet has. A closing that covers today stands out.
- If a closing's first and last dates are in different years, the listing and the call sheet give both years. The history always does.
- With no tap, a listing shows its first three, and every one that covers today, one of the next six days, the date that was searched for or the date of the next opening that it names. A button counts the rest, and is absent if there are none.
- A search by weekday finds a pantry by its usual hours, even during a closing, or by one-off hours on that weekday which haven't ended and aren't cancelled. The coverage table only counts usual hours.
- In place of a weekday, a visitor can choose a date from today to 180 days ahead. Only that date's openings count for the wording and the order. For any other date, the page says so, lists nothing and offers today. If an address has both a weekday and a date, the date counts.
- A pantry is *on a break* while closings cover today and all of the next six days. It's shown, ages and needs calls as before. When a pantry is given its group and its place on the call list, its neighbors that are on a break don't count as trustworthy. Its own break doesn't move it.
- On the call list, a pantry that's closed today says "Closed through Mar 28", with the last day of that unbroken run of closings.

### Known limits
- An entry that was saved before entries kept names shows its author's current name.
- A detail that was last changed by a release from before revisions had ids is only known by its number of changes. So restoring one copy over another isn't noticed if that release changed it equally often in both, but differently.
- An admin who's added by ADMIN_EMAIL starts as "Admin" even if that's taken, so that nothing can block that way back in.
- A name that someone has given up is free for another member, so their entries can then read alike. Each still has its author's id.
- While a confirmation is dated over an hour ahead of the server's clock, it counts as unconfirmed. It counts as new once the clock catches up, unless someone has checked that detail meanwhile.
- While a "No answer" is dated ahead of the server's clock, its pantry isn't waiting, since the wait could then outlast two hours. It counts as new once the clock catches up, unless someone has got through or had no answer meanwhile.
- The only limit on visitors' reports is Stet's, of 100,000 a day from one address. A stranger can report every pantry that's shown, which puts them all ahead of the hidden ones. A repeat adds no report, but the server remembers each request for a day, which is about 50 MB at that limit.
- Disabling a coordinator doesn't cancel their invitations. Those work for their week, unless someone deletes them under People.
- A time zone such as "EST" has no summer time, so a coordinator should choose a city.
- Hours can't end at 12:00 AM. The latest is 11:59 PM.
- A link to a neighborhood that has been removed says "No pantries", with no reason.
- A half-typed correction to a phone number is lost at a reload.
- A look-alike letter from another alphabet makes a name different.
- Adding a special date clears away those that ended before yesterday in UTC, with no entry in the history. So while the server's clock is days ahead, it can clear away a closing for good.
