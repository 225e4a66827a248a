# Open Pantry

Wrong opening hours can send a hungry family across town for nothing. Open Pantry is a directory of food pantries that knows when each pantry's three *details*, its hours, address and phone number, were last confirmed.

Visitors search it by neighborhood and by weekday or date, with no account. They see a caution on any detail that's aging, and don't see a pantry whose hours or address can't be trusted. Volunteers keep it fresh by phoning the pantries from a call list, and note their closings and one-off hours. Coordinators list the pantries and say how long a confirmation lasts.

## Try it
You need Stet, and Node 22.15 or later. Run this in the project's folder. It starts with no pantries, and saves what you enter in data/.

    ADMIN_EMAIL=admin@example.com ADMIN_PASSWORD=a-long-password stet run --watch

1. Open http://127.0.0.1:8081, which says "No pantries". Press **Volunteer sign-in**, and sign in with that email and password.
2. Under **Settings**, type `Chicago` as the time zone, choose America/Chicago, and press **Save**.
3. Under **Coverage**, type `Riverside` as a new neighborhood, and press **Add**.
4. Under **Pantries**, press **List a pantry**. Name it `Grace`, choose Riverside, and enter the address `12 Mill St` and the phone number `555-0100`. Have it open every Thursday from 9:00 AM to 12:00 PM, and press **List this pantry**.
5. You're now on Grace's *call sheet*, which says that visitors can't see it yet. A volunteer would phone the pantry here, and read each detail out. Press **Confirm** on each of the three, and the sheet says "Visitors can see this pantry."
6. Open http://127.0.0.1:8081 in a private window, as a visitor. Choose Riverside and press **Thu**. The page says "1 pantry in Riverside with Thursday hours", and shows Grace with "Confirmed today" under each detail.

From then on, the job is to work down the list under **Calls**. Grace's hours get a caution after 20 days, and it's hidden after 30, unless someone confirms them again. You can invite volunteers under **People**, and `stet run` prints their invitations in place of mailing them.

NOTES.md has the rules in full, and the known limits. AGENTS.md is where a programmer should start.

## What's proved
`stet prove` proves these of the server, for every input. What the page sends and draws is only tested.

**Any change to the data** follows these rules, even one by a route that's added later.
- Confirming one detail never refreshes another, and no special date makes a detail fresher. A confirmation is dated by the server's clock.
- A new pantry has nothing confirmed, and one that's put back has no confirmed hours. No pantry is ever deleted.
- Every change to a detail goes in the history, which is never rewritten. Each entry says who did what, and when.
- A visitor's report lasts until a volunteer confirms, corrects or doubts that detail.
- A visitor can't change a pantry. Only a coordinator or an admin can change the settings or the neighborhoods, or list, describe or take off a pantry.

**A search** finds every trustworthy pantry that fits it, and no other. So it never finds one that's been taken off, or whose hours or address are past their deadline, doubtful or unconfirmed.
- A listing has the saved details, and marks just those that are aging. It leaves off a phone number that can't be trusted. The count of hidden pantries is exact.
- Once there's a time zone, a listing says "Open now" just when the hours and special dates say so, counting only the chosen weekday or date. It's never open, or opening, on a date that one of its closings covers.
- A next opening is a real one, and has a caution if it starts at or after the hours' deadline. That it's always the soonest is only tested.

**The call list** has every pantry that hasn't been taken off, once each, in the group that NOTES.md gives it.
- The groups are in order, and a neighborhood's last trustworthy pantry that needs a call comes before all that aren't one.
- No wait after "No answer" has more than two hours left to run. Within a group, those that are waiting come last.

**A volunteer's confirmation** is accepted exactly when the pantry hasn't been taken off, and the page sends the detail's current *revision*. A detail gets a new revision when its value changes or it becomes doubtful, and the hours also when the special dates change.
- A correction, a doubt or a change to the special dates is also refused without the current revision.
- A confirmation, a correction or a doubt changes only that detail, its report and the history.

**Visitors learn nothing** from four replies about volunteers, their calls, other people's reports, or hidden pantries except how many there are. The replies are to a search, a report, and asking for the neighborhoods or for who is signed in. The route for joining without an invitation always refuses.

The proofs cover calls that return, and say nothing of data that another release saved. They trust Stet's store, sign-in and time zones, and what they say of "Open now" is for the years 1970 to 9891. The one about visitors doesn't cover signing in, resetting a password, or timing.

## What's checked on every call
Only a coordinator can set someone else's name. Nothing goes in the history unless someone is signed in and has a name, and the proofs that a visitor can't change a pantry or clear a report rest on that check.

## What's only tested
`stet test --scripts` runs the tests, which include the example above.
- The tests read back the page's lists, counts, dates, cautions and phone links. They check that a phone with no signal still drops a pantry at its deadline, even one that it's showing as open.
- They check that the page sends the revision that the volunteer saw, that no revision comes round again after a restore, and that a form for the hours doesn't undo someone else's correction.
- They try every route for each role, and check that none tells a visitor about a volunteer or a hidden pantry. They also look for any other route that confirms a detail which has changed.
- They cover what the proofs leave out of each answer, such as who is calling, who last checked a detail, most of the order of a search's results, and the coverage table. They check that the history keeps calls in order, which the rule on waiting relies on.
- They cover invitations, passwords, roles, and names that read the same.
- They have several people act at once, lose replies, and crash, restart and restore the server. They also play generated steps on the server and on a plain model, and compare the two.

## A phone's clock
The page goes by the server's time, which it hears every two seconds while it's showing and has a signal. It counts on from there by whichever has moved further, the phone's clock or its timer that can't be reset. So a steadily slow or fast clock changes nothing, and a page with no signal drops a pantry within about five seconds of its deadline, or as soon as the phone is unlocked. These are the limits, and each ends within seconds of the signal's return:
- A clock that's set forward looks like time passing, so listings are dropped early by that much.
- A clock that's set back changes nothing while the page is running. But a phone's timer may stop while it sleeps, so if the clock is set back before the page next runs, up to that much of the sleep isn't counted. "Open now" can then outlast a deadline by as much.
- The page is behind by as long as the answer took to reach it. For the first answer, that includes the time that the page took to load.

A page with no signal works out the pantries' date and time from the name of their zone. In a browser that doesn't know that name, it keeps the last answer's special dates and results, though "Open now" and the deadlines still end on time.

## Phone links
On a listing and on the call sheet, a phone number is a link only if all of it is one plain number:
- That's 3 to 11 digits, or 3 to 15 after a leading "+", with nothing else but spaces, dashes, dots and round brackets. After a "+", "(0)" is left out, and isn't counted.
- An extension may follow, which isn't rung. It's "x", "ext", "ext." or "extension", in any case, and digits. A comma may come before it.

Anything else is shown as it was typed, with no link. The forms accept more than that, such as "211 (24 hours)". These are the limits:
- Nothing checks that the digits are a real number, or just one. If other digits follow with only those signs between, and there are few enough in all, they're rung too, as in "555-0142 9-5" or "211 555-0142".
- Some real numbers get no link, such as "1-800-555-FOOD", "312/555-0142", "(+44) 20 7946 0958", "555-0142 (ext. 4)", one of 12 digits with no "+", or one that was pasted with an invisible mark.
- A 0 after a country code is only left out if it's written as "(0)".

## Putting it online
Stet's pages are experimental, and `stet doc KNOWN.pages` lists their known bugs.

For a hosting service, run `stet release --verify --target x86_64-linux-gnu` and then `stet deploy docker`, which adds a Dockerfile and out/backup. Ship everything in out/, and give it these settings. `stet doc DEPLOY BACKUPS` has the rest.
- HOST=0.0.0.0 serves other machines, and PORT is 8080 by default. HOSTS lists the names that people call it by, separated by commas, such as notes.example.com or a router's nas.lan or nas.fritz.box. The server refuses any other, apart from an address or a local name such as localhost.
- STET_BEHIND_PROXY=https says that a proxy in front of it handles TLS. With no proxy, as on a local network, set it to `none`. Passwords and cookies then travel unencrypted.
- DATA is the folder that it saves in, which has to be on a disk that lasts. After the first start, set DATA_THERE=1, so that it won't start empty if that disk is missing. Back it up with `out/backup --from FOLDER --to NEW_FOLDER`, and never with cp.
- ADMIN_EMAIL and ADMIN_PASSWORD add an admin. Use an address that's yours, since its mail can reset the password. If no admin can sign in, a new address adds another.
- SMTP is the mail relay's HOST:PORT, and SMTP_LOGIN is user:password@HOST if it needs a login. MAIL_FROM is the sender's address, and SITE_URL is where a mail's links lead.

## Stet's parts
The page uses Stet's data_table, dialogs, toasts, menus and combobox, and leaves them out in these places.
- The call list isn't a data_table, since nobody should re-sort it. Nor is People, which is the starter's short list.
- A neighborhood isn't chosen with the combobox, since a phone's own picker is easier for a visitor.
- The weekdays aren't tabs, since they filter one list and have no panels.
- Times don't use the relative time widget, since it goes by the device's clock.
- The call sheet doesn't use `calls.deciding_on`, since that forgets someone else's change after ten minutes.
