# Open Pantry

A directory of food pantries that knows when each pantry's hours, address and phone number were last confirmed. Visitors search it by neighborhood and by weekday or date, with no account. They see a caution on any detail that's aging, and don't see a pantry whose hours or address can't be trusted. Volunteers keep it fresh from a call list, and note its closings and one-off hours. Coordinators list the pantries and say how long a confirmation lasts. NOTES.md has the rules and the known limits.

## Starting it
It's written in Stet. Its tests and `stet run --watch` need Node 22.15 or later.

    ADMIN_EMAIL=you@example.com ADMIN_PASSWORD=a-long-password stet run --watch

Open http://127.0.0.1:8081 and sign in. Choose a time zone under Settings, add a neighborhood under Coverage, list a pantry, and confirm its hours and address. Invite volunteers under People. `stet run` prints their invitations in place of mailing them. Any admin can demote or disable the others.

    stet prove              # proves the claims
    stet test --scripts     # runs the tests, and opens the built page in Chromium
    stet accept             # records the saved types, after they change

Start reading at src/pantry.stet, which is a pantry and what a call can do to it. src/state.stet has the rules for every change, src/access.stet says who may see what, src/call_order.stet orders the calls, src/waiting.stet says which of them can wait, and share/schedule.stet lays the special dates over the usual hours. The page is in site/src/, and share/ has what both sides use.

## What's proved
The proofs are about the server, and not about what the page sends it or draws from its answers. They cover calls that return and don't panic. They take the store's word for what its tables do, sign-in's for who is calling, and the time zone library's for the local time. What they say about how long "Open now" lasts is for the years 1970 to 9891.

A pantry's three *details* are its hours, address and phone number. Each has a *revision*, by which the server tells whether it has changed since a volunteer saw it. That's a number and an id, since restoring a copy of the data winds the number back. NOTES.md explains the other terms.

### Every change that the server can make
These are in src/state.stet, and cover routes that are added later. They say nothing of data that another release saved.
- A change touches at most one of a pantry's details, so confirming one never refreshes another.
- A new confirmation is dated by the server's clock, and a new value can't keep the old one's date.
- A detail gets a revision with a higher number when its value changes or it becomes doubtful. So do the hours when the special dates change. Each new revision has the id of a new entry in that pantry's history. That no id is given out again after a restore is only tested.
- A change to the special dates makes no detail fresher, and clears no visitor's report.
- A pantry's special dates don't change while it's off the directory, or when it's taken off or put back.
- A pantry is never deleted, and is in a neighborhood that exists. It starts with no detail confirmed and no special dates.
- A pantry that's put back has no confirmed hours, so it's hidden until someone confirms or corrects them.
- Every change to a detail goes in that pantry's history, and no entry is ever altered or removed.
- A new entry says who made it, under the name that they had then, and when. It says just what happened to the details, with a correction's old and new values, or which special date was added or removed.
- Adding a special date also clears away those that ended before yesterday in UTC, and the entry doesn't list them.
- A visitor's report only goes when someone who's signed in confirms, corrects or doubts that detail. A new report is about a pantry that visitors can see, and isn't a repeat.
- Only a coordinator or an admin can change the settings or the neighborhoods, or list, describe or take off a pantry. A visitor can't change a pantry at all. Nobody starts a call in someone else's name.

### The visitors' search
- It finds every trustworthy pantry that's in the chosen neighborhood and fits the chosen weekday or date, each once, and no other. So it never finds one that's been taken off, or whose hours or address are past their deadline, doubtful or unconfirmed.
- A search by date finds nothing if the date is out of range, or no time zone has been chosen.
- Its count of hidden pantries is exact, and its answer says which search it's for.
- Each listing has the saved name, neighborhood, note and details. A detail is marked as aging just when it's in the last third of its period, and the phone number is left off just when it can't be trusted.
- Once there's a time zone, a listing has just the special dates that aren't over or cancelled, earliest first.
- A pantry is never said to be open, or to be opening, on a date that one of its closings covers.
- Once there's a time zone, it says "Open now" just when the saved hours and special dates say so, counting only the chosen weekday or date. The pantry is open until the closing time that's given, and shut at that time.
- It tells the page how long it may go on saying "Open now", and the saved hours and special dates have the pantry open for all of that time, even if the clocks change. That can run past the hours' deadline. The page drops the listing at the deadline, which is only tested.
- A next opening is a real one that's still to come, on the chosen weekday or date. Pantries that are open come before those that open later.
- A next opening comes with a caution if it starts at or after the hours' deadline, and otherwise has none. In the hour that's repeated when the clocks go back, it's only tested that there's no needless caution.

Only tested: that a closed pantry always gives its soonest opening, how long the page may go on showing that, the rest of the order, and the time zone and today's date that are sent with the results.

### The call list
- It has every pantry that hasn't been taken off, each once, and no other, with its saved name, number and reports.
- Each is in the group that NOTES.md gives it, and the groups are in order. One pantry's wait doesn't change another's group.
- A neighborhood's last trustworthy pantry that needs a call comes before all that aren't one, even while it's waiting. It counts as the last if each of its neighbors is untrustworthy or on a break.
- Within a group, the earliest deadline for hours or an address is first, with two exceptions. Those that are waiting come last, with the wait that ends soonest first. And neighborhoods' last pantries head the up-to-date group.
- A pantry is waiting just when it needs a call, its latest "No answer" is under two hours old, and nobody has confirmed or corrected one of its details since. The wait ends two hours after that "No answer". One that's dated ahead of the server's clock doesn't count yet.
- A row has a "Closed through" date just when a closing covers today, and it's the last day of that unbroken run of closings.

Only tested: ties, which details it says to ask about, who is on the line, and the last call that each row shows. So is that the history keeps calls in the order that they were made, which the rule on waiting relies on.

### A volunteer's call
- The call sheet is sent each detail's saved value with that value's revision, and just the special dates that aren't over.
- Confirming, correcting or doubting a detail is accepted exactly when the page sends its current revision and the pantry hasn't been taken off. A correction also has to be the right kind of value, such as an address for the address.
- That changes only the one detail, clears any report of it, and goes in the history. A confirmation leaves the revision alone, so a second one is accepted too.
- A correction replaces the whole detail with what was sent, though openings may be reordered.
- Adding or removing a special date needs the hours' current revision, a time zone, and a pantry that hasn't been taken off. Given those, adding one is accepted exactly when it isn't over, a repeat or the 21st, and ends within 180 days. Removing one is accepted exactly when it's on the list and isn't over.
- Either of those changes that pantry's special dates as asked, its hours' revision and the history, and nothing else.
- A note or "No answer" is saved as it was sent. "No answer" changes only the history and who is on the line. So it makes no detail fresher, and changes none of the replies to visitors that are listed below.

Only tested:
- That the page sends the revision that the volunteer saw, which is the one that first appeared on their screen until they press "I've seen the change" or change the detail themselves (src/stale_sheet.tests). A change still has to be seen if a restore has undone it, so long as it reached their screen (src/restore.tests).
- That a form for the hours can only be saved if it started from the latest ones, so that it doesn't undo someone else's correction (src/open_hours_form.tests).
- The rest of the call sheet: how fresh each detail is, who checked it, whether it's been reported, whether visitors can see the pantry, and the history as it's read back.
- That a special date is refused if it ends before it starts, or its reason is too long.

### Visitors and coordinators
- Four replies to a visitor give away nothing about volunteers, their notes or their calls, about other people's reports, or about hidden pantries except how many there are. They are the search, the list of neighborhoods, the reply to a report, and the one that says whether they're signed in. That includes refusals. src/privacy.stet lists the four by hand.
- That proof doesn't cover signing in, resetting a password, or timing. When an open page is refreshed, for example, can show that someone has just saved something.
- A report is accepted exactly when its pantry is shown, and changes nothing but that report.
- Listing a pantry, describing it, taking it off or putting it back changes no other pantry. Describing it and taking it off leave its details alone.
- Putting a pantry back marks confirmed hours as doubtful, with an entry in the coordinator's name, and leaves its address and phone number alone. Putting back one that wasn't off changes nothing.
- A new pantry's details, a description and the settings are saved as they were sent, and saving the settings changes nothing else. That valid forms are accepted is only tested.
- The route for joining by yourself always refuses. Invitations, passwords, giving out roles and disabling people are only tested.

## What's checked on every call
- Only a coordinator can set someone else's name, and two neighborhoods' names can't differ only in case.
- Nothing is added to the history unless someone is signed in, and has a name. The proofs that a visitor can't change a pantry or clear a report, and that each entry has a name, rest on that check.

## What's only tested
- Everything on the page. The tests read back its lists, counts, dates and cautions, and check that a phone with no signal still drops a pantry at its deadline. It does that within about five seconds, or at once when it's unlocked, however slow or fast its clock is. It also drops a special date that's over, a pantry whose openings for the search have ended, and a search for a date that has passed. The tests also check which special dates a listing folds away, that old results aren't shown for a new search, that ending a call loses no typing, and that a waiting pantry goes back to its place with no reload.
- That no other route confirms a detail which has changed since it was seen. src/confirming_routes.tests finds the server's routes by itself, and fails for a new one that does, or that it can't call. It leaves out a list of existing ones that confirm nothing, such as those for accounts and settings.
- Which roles may call each query and mutation. The access test notes that it can't try each case of `call_sheet/correct`, since two of its inputs have to agree, so the test below it does.
- That no route at all tells a visitor about a volunteer or a hidden pantry. The compiler also checks that only `State.rules` and one function can read the history, and that function needs someone who's signed in.
- That the calls fit together. src/model.tests plays generated steps on the server and on a plain model, and compares their searches, call lists, refusals and histories.
- The coverage table, the table of pantries, which phone numbers are links and what they ring, and that two neighborhoods, or two pantries in one, can't have names that read the same. Nor can a member be renamed or invited under another's.
- Volunteers and visitors acting at once, screens that are out of date, lost replies, crashes, restarts and restores.

## A phone's clock
The page goes by the server's time, which it hears every two seconds while it's showing and has a signal. It counts on from there by whichever has moved further, the phone's clock or its timer that can't be reset. So a steadily slow or fast clock changes nothing. These are the limits, and each ends within seconds of the signal's return:
- A clock that's set forward looks like time passing, so listings are dropped early by that much.
- A clock that's set back changes nothing while the page is running. But a phone's timer may stop while it sleeps, so if the clock is set back before the page next runs, up to that much of the sleep isn't counted. "Open now" can then outlast a deadline by as much.
- The page is behind by as long as the answer took to reach it. For the first answer, that includes the time that the page took to load.

A page with no signal works out the pantries' date and time from the name of their zone. In a browser that doesn't know that name, it keeps the last answer's special dates and results, though "Open now" and the deadlines still end on time.

## Phone links
On a listing and on the call sheet, a phone number is a link only if all of it is one plain number:
- That's 3 to 11 digits, or 3 to 15 after a leading "+", with nothing else but spaces, dashes, dots and round brackets. After a "+", "(0)" is left out, and isn't counted.
- An extension may follow, which isn't rung. It's "x", "ext", "ext." or "extension", in any case, and digits. A comma may come before it.

Anything else is shown as it was typed, with no link. The forms accept more than that, such as "211 (24 hours)". These are the limits:
- Nothing checks that the digits are a real number, or just one. If other digits follow with only those signs between, and there are few enough in all, they're rung too, as in "555-0142 9-5" or "211 555-0142".
- Some real numbers get no link, such as "1-800-555-FOOD", "312/555-0142", "(+44) 20 7946 0958", "555-0142 (ext. 4)", one of 12 digits with no "+", or one that was pasted with an invisible mark.
- A 0 after a country code is only left out if it's written as "(0)".

## Stet's parts
The tables are extra/data_table, and the page uses the dialogs, toasts, menus and combobox. It leaves these:
- data_table for the call list, since nobody should re-sort it, and for People, which is the starter's short list.
- The combobox for choosing a neighborhood, since a phone's own picker is easier for a visitor.
- Tabs for the weekdays, which filter one list and have no panels.
- The relative time widget, since it goes by the device's clock.
- `calls.deciding_on` on the call sheet, since it forgets someone else's change after ten minutes.

## Putting it online
Stet's pages are experimental, and `stet doc KNOWN.pages` lists their known bugs.

For a hosting service, run `stet release --verify --target x86_64-linux-gnu` and then `stet deploy docker`, which adds a Dockerfile and out/backup. Ship everything in out/, and give it these settings. `stet doc DEPLOY BACKUPS` has the rest.
- HOST=0.0.0.0 serves other machines, and PORT is 8080 by default. HOSTS lists the names that people call it by, separated by commas, such as notes.example.com or a router's nas.lan or nas.fritz.box. The server refuses any other, apart from an address or a local name such as localhost.
- STET_BEHIND_PROXY=https says that a proxy in front of it handles TLS. With no proxy, as on a local network, set it to `none`. Passwords and cookies then travel unencrypted.
- DATA is the folder that it saves in, which has to be on a disk that lasts. After the first start, set DATA_THERE=1, so that it won't start empty if that disk is missing. Back it up with `out/backup --from FOLDER --to NEW_FOLDER`, and never with cp.
- ADMIN_EMAIL and ADMIN_PASSWORD add an admin. Use an address that's yours, since its mail can reset the password. If no admin can sign in, a new address adds another.
- SMTP is the mail relay's HOST:PORT, and SMTP_LOGIN is user:password@HOST if it needs a login. MAIL_FROM is the sender's address, and SITE_URL is where a mail's links lead.
