# Notes

## Open questions
The brief leaves these open. Each has the answer that the app gives today.

- **Does an out-of-date phone number hide a pantry?** No. A pantry is *trustworthy* while its hours and its address are, since those are what send someone across town. A lapsed number is left off its listing.
- **Is a neighborhood's last trustworthy pantry first even when it needs no call?** No. If it were, volunteers would phone it over and over. It goes to the top as soon as any of its details needs a call, and until then it's first among those that are up to date.
- **Does someone else's confirmation count as a change?** No. If two volunteers confirm the same hours, both are accepted. Correcting a detail or marking it as doubtful is a change.
- **Does a new trust period apply to earlier confirmations?** Yes, at once, whether it's shorter or longer.

## Rules that must always hold

### Who may do what
- A **visitor** needs no account. They can search the directory and report that a detail is wrong, but can't change a listing.
- A **volunteer** can also see every pantry, the call list and the history of calls. They can confirm a detail, correct it or mark it as doubtful.
- A **coordinator** can also list pantries and take them off, manage neighborhoods, set the trust periods, and invite or disable volunteers.
- An **admin** is a coordinator who also gives out roles.
- Nobody becomes a volunteer without an invitation.
- Visitors never see a volunteer's name, a note about a call, or anything about a hidden pantry except how many there are.

### Freshness
- Confirming one detail never refreshes another.
- A detail is dated by when it was confirmed. Nobody can choose that date.
- A pantry whose hours are past their deadline is never shown as open.
- Visitors never see a pantry whose hours or address are past their deadline, doubtful or not yet confirmed.
- An aging detail always comes with a caution.

### Calls
- A confirmation is refused if someone else has changed that detail since it appeared on the volunteer's screen, even if they've changed it back. So is a correction.
- On the call list, a neighborhood's last trustworthy pantry comes before every pantry that isn't one.
- Every pantry that needs a call is on the call list.
- Every change to a detail goes in the pantry's history, which is never rewritten.
