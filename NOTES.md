# Notes

## Open questions
The brief leaves these open. Each has the answer that the app gives today.

- **Does an out-of-date phone number hide a pantry?** No. A pantry is *trustworthy* while its hours and its address are, since those are what send someone across town. A lapsed number is left off its listing.
- **Is a neighborhood's last trustworthy pantry first even when it needs no call?** No. If it were, volunteers would phone it over and over. It goes to the top as soon as any of its details needs a call, and until then it's first among those that are up to date.
- **Does someone else's confirmation count as a change?** No. If two volunteers confirm the same hours, both are accepted. Correcting a detail or marking it as doubtful is a change.
- **Does a new trust period apply to earlier confirmations?** Yes, at once, whether it's shorter or longer. So a longer one brings expired pantries back with no call.
- **Do a neighborhood's last two pantries come first if they're about to expire together?** No. Neither is the last, so both come after every hidden pantry, and the neighborhood can lose both at once. They could be counted as last when no other there will outlast them.
- **Does a pantry that's put back need confirming again?** No. It's shown at once if its old dates are good, though it may have reopened with other hours, and nobody can correct it while it's off. Putting it back could mark its hours as doubtful.
- **May a listing announce an opening that's after its hours' deadline?** Yes. A monthly pantry can say "Opens" with a date that's weeks past it. That line could be left off.
- **Whose clock does a page go by when it has no signal?** The phone's. One that's five hours slow goes on saying "Open now" for five hours past the closing time or the deadline, and one that's fast drops things early even with a signal. The page could ask the server for the time, or say nothing of what's open while it has no signal.
- **What becomes of a confirmation made while the server's clock was ahead?** It counts as unconfirmed until the clock catches up, and then as new, unless someone has checked that detail meanwhile. It could be canceled for good when it's first noticed.
- **Is there a limit on visitors' reports?** Only Stet's, of 100,000 a day from one address. A stranger can report every pantry that's shown, which puts them all ahead of the hidden ones. A repeat adds no report, but the server remembers each request for a day, which is about 50 MB at that limit. A lower limit could also refuse visitors who share an address.
- **May two volunteers have the same name?** Yes, and the history shows each one's name as it is now. So a volunteer can make their past entries read as someone else's, though their id stays saved. Names could be unique, or only a coordinator's to change.
- **Does disabling a coordinator cancel their invitations?** No. Those work for their week, unless someone deletes them under People.

## Rules that must always hold

### Who may do what
- A **visitor** needs no account. They can search the directory and report that a detail is wrong, but can't change a listing.
- A **volunteer** can also see every pantry, the call list and the history of calls. They can confirm a detail, correct it or mark it as doubtful.
- A **coordinator** can also list pantries and take them off, manage neighborhoods, set the trust periods, and invite or disable volunteers.
- An **admin** is a coordinator who also gives out roles.
- Nobody becomes a volunteer without an invitation.
- Visitors never see a volunteer's name, a note about a call, or anything about a hidden pantry except how many there are.

### Freshness
- Confirming one detail never refreshes another.
- A detail is dated by when it was confirmed. Nobody can choose that date.
- A new pantry's details are unconfirmed, so it's hidden until someone has checked them.
- A pantry whose hours are past their deadline is never shown as open.
- Visitors never see a pantry whose hours or address are past their deadline, doubtful or not yet confirmed.
- An aging detail always comes with a caution.
- A search finds every trustworthy pantry in its neighborhood that has hours on its weekday, and no other.
- "Open now" is only shown while the pantry's hours say so.

### Calls
- A confirmation is refused if someone else has changed that detail since it appeared on the volunteer's screen, even if they've changed it back. So is a correction.
- On the call list, a neighborhood's last trustworthy pantry that needs a call comes before every pantry that isn't one.
- Every pantry that needs a call is on the call list, just once. One that's been taken off isn't.
- Every change to a detail goes in the pantry's history, which says who did what and when, and is never rewritten.
- A visitor's report hides nothing. It lasts until a volunteer confirms, corrects or doubts that detail.
- A pantry is never deleted.

## Other rules that a user would notice
- Hours last 30 days, addresses 180 and phone numbers 90, until a coordinator chooses from 1 to 730. A day is 24 hours from the confirmation.
- A detail is *aging* for the last third of its period, and has expired from the moment of its deadline.
- A correction also confirms the new value. Marking a detail as doubtful ends its trust at once.
- When someone else changes a detail on an open call sheet, the volunteer has to press "I've seen the change", or open the sheet again by a link or a reload, before they can act on it. Going Back or Forward to it doesn't count as opening it again.
- A pantry *needs a call* if any of its details isn't fresh, or a visitor has reported one.
- After the last trustworthy pantries, the call list has those in a neighborhood with nothing to show, those that are shown and that visitors have reported, those that are hidden, and then the rest that need a call. Within each group, the earliest deadline for hours or an address is first, and an unconfirmed or doubtful one counts as earliest.
- "I'm calling now" shows the team who is on the line for up to 15 minutes, and locks nothing. "No answer" doesn't move a pantry down the list.
- "No answer" and "Finish the call" ask first if a note or a correction hasn't been saved.
- A call sheet shows the newest 100 entries of a pantry's history.
- A phone link rings only the first number, with no extension, and letters aren't turned into digits. Two numbers with only a space or a dash between them are taken for one.
- Hours are weekly, or in certain weeks of the month, and can't run past midnight. A search by weekday includes both kinds. There's no way to list a holiday closing, except by marking the hours as doubtful.
- If openings touch or overlap, "Open now" names the end of the last one.
- All the pantries are in one time zone. Visitors aren't told what's open now until a coordinator has chosen it.
- When the clocks go forward or back, a page that can't reach the server stops saying what's open, and when the rest will be.
- Until the answer to a new search has come, the page says "Searching…" and lists nothing. With no signal, choosing the last search again brings its results back.
- A search in one neighborhood counts only that neighborhood's hidden pantries.
- Visitors see the pantries that are open first, and then those that open soonest.
- The note for visitors has no deadline.
- A pantry that's taken off keeps its history, and its dates go on aging.
- Two neighborhoods can't share a name, and nor can two pantries in one neighborhood. Case, extra spaces, invisible characters and curly apostrophes don't make a name different. A neighborhood can only be removed if it has no pantries, counting those that were taken off.
- While a confirmation is dated over an hour ahead of the server's clock, it counts as unconfirmed.
