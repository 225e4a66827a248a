# Open Pantry

A directory of food pantries that knows when each pantry's hours, address and phone number were last confirmed. Visitors search it by neighborhood and weekday, with no account. They see a caution on any detail that's aging, and don't see a pantry whose hours or address can't be trusted. Volunteers keep it fresh from a call list, and coordinators list the pantries and say how long a confirmation lasts. NOTES.md has the rules, and the questions that the brief left open.

## Starting it
It's written in Stet. Its tests and `stet run --watch` need Node 22.15 or later.

    ADMIN_EMAIL=you@example.com ADMIN_PASSWORD=a-long-password stet run --watch

Open http://127.0.0.1:8081 and sign in. Choose a time zone under Settings, add a neighborhood under Coverage, list a pantry, and confirm its hours and address. Invite volunteers under People. `stet run` prints their invitations in place of mailing them. Any admin can demote or disable the others.

    stet prove              # proves the claims
    stet test --scripts     # runs the tests, and opens the built page in Chromium
    stet accept             # records the saved types, after they change

Start reading at src/pantry.stet, which is a pantry and what a call can do to it. src/state.stet has the rules for every change, src/access.stet says who may see what, and src/call_order.stet orders the calls. The page is in site/src/, and share/ has what both sides use.

## What's proved
For every change that the server can make:
- It changes at most one of a pantry's three details, so confirming one never refreshes another.
- A new confirmation is dated by the server's clock, and a new value can't keep the old one's date.
- A detail that's corrected or becomes doubtful gets a higher revision.
- A change to a detail adds to that pantry's history, and no entry is ever altered or removed. What the entry says is only tested.
- Only a coordinator or an admin can change the settings or the neighborhoods, or list, describe or take off a pantry. A visitor can't change a pantry at all.
- Every pantry is in a neighborhood that exists.

For the functions that decide:
- The visitors' search never returns a pantry that's been taken off, or whose hours or address are past their deadline, doubtful or unconfirmed. It never returns such a phone number. Each detail that it returns is the saved one, and is marked as aging just when it's in the last third of its period. That it finds every pantry that it should, and that its "Open now" is right, are only tested.
- A confirmation never succeeds unless it names the detail's current revision. `Pantry.record`, which also makes corrections and marks details as doubtful, accepts a finding exactly when the revision is current and the pantry hasn't been taken off. That the page sends the revision that first appeared on the screen is only tested.
- The order of calls has every pantry that hasn't been taken off, and counts one as up to date only if all three details are fresh and no visitor has reported it. A neighborhood's last trustworthy pantry, if it needs a call, comes before all that aren't one. The rest of the order, and that the screen keeps to it, are only tested.

The proofs take the store's word for what its tables do.

## What's only tested
- Everything on the page. The tests read back its lists, counts, dates and cautions, and check that a phone with no signal still drops a pantry at its deadline. That goes by the phone's own clock, within five seconds.
- Which roles may call each query and mutation, and that a visitor learns nothing of volunteers, their notes or a hidden pantry's details. The compiler also checks that only one function can read the history, and that function needs someone who's signed in.
- Volunteers acting at once, screens that are out of date, lost replies, crashes and restarts.

## Stet's parts
The tables are extra/data_table, and the page uses the dialogs, toasts, menus, combobox and relative times. It leaves these:
- data_table for the call list, since nobody should re-sort it, and for People, which is the starter's short list.
- The combobox for choosing a neighborhood, since a phone's own picker is easier for a visitor.
- Tabs for the weekdays, which filter one list and have no panels.
- `calls.deciding_on` on the call sheet, since it forgets someone else's change after ten minutes.

## Putting it online
Stet's pages are experimental, and `stet doc KNOWN.pages` lists their known bugs.

For a hosting service, run `stet release --verify --target x86_64-linux-gnu` and then `stet deploy docker`, which adds a Dockerfile and out/backup. Ship everything in out/, and give it these settings. `stet doc DEPLOY BACKUPS` has the rest.
- HOST=0.0.0.0 serves other machines, and PORT is 8080 by default. HOSTS lists the names that people call it by, separated by commas, such as notes.example.com or a router's nas.lan or nas.fritz.box. The server refuses any other, apart from an address or a local name such as localhost.
- STET_BEHIND_PROXY=https says that a proxy in front of it handles TLS. With no proxy, as on a local network, set it to `none`. Passwords and cookies then travel unencrypted.
- DATA is the folder that it saves in, which has to be on a disk that lasts. After the first start, set DATA_THERE=1, so that it won't start empty if that disk is missing. Back it up with `out/backup --from FOLDER --to NEW_FOLDER`, and never with cp.
- ADMIN_EMAIL and ADMIN_PASSWORD add an admin. Use an address that's yours, since its mail can reset the password. If no admin can sign in, a new address adds another.
- SMTP is the mail relay's HOST:PORT, and SMTP_LOGIN is user:password@HOST if it needs a login. MAIL_FROM is the sender's address, and SITE_URL is where a mail's links lead.
