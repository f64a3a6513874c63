# Trail Guides

A hiking club's route guides, built from shared trail segments. Walkers pick a route, a direction and a day, and get directions, totals, a map and a height chart, with the shortest suitable detour round any closure. A detour still takes in the sights that editors mark on a route, and a walker who is short of daylight can switch to the shorter way that leaves them out. If the walk that they chose hasn't arrived, as with no signal, the guide says which one it's still showing. Members report closures, and see what an editor corrected in accepting one. Editors keep the network, and can split a segment on one form where a new path meets it. They see who sent a report, and what it would do to each route on every day from today on, before they accept it. NOTES.md has the rules.

    ADMIN_EMAIL=you@example.com ADMIN_PASSWORD=a-long-password stet run --watch

Open http://127.0.0.1:8081, sign in, and press "Load a sample dale" to look around. To start afresh afterward, stop the server and delete its data folder. It needs Node 22.15 or later.

Anyone can read the guides, and anyone can join with a code that's mailed to them, which `stet run` prints. Admins make people editors on the People screen, and can demote or disable each other. Editors can invite members and disable them. There's no rate limit on reading the guides.

## Limits
- A split can change the detour on a route that crosses itself, because the new junction is one more stop to lose. It also cuts off a route that's still unsaved on someone's device, and the stops from that segment on have to be chosen again.
- A split's form that comes back after a reload or Back goes by the segment as it is then, and doesn't point out that it has changed.
- Names that differ only by the spaces inside them count as different.
- Removing or regrading a segment has no forecast, and can close a route whose detour needed it.
- A walk may take a long loop to keep one stop.
- Drafts stay on the device through a sign-out. A junction's dialog isn't kept, so a reload closes it, and a notice quotes what was typed.

## What's proved
`stet prove` shows these for every network, route and day. The proofs stop at the server's replies, so what the page shows, and what its forms send, are only tested. They take the word of Stet's store and sign-in, and say nothing about timing, or about a call that panics or doesn't end.

Of a guide, whether or not it's the shorter way:

- It's only refused if there's no such route, and it has the route's own name and grade.
- It says which day and direction it's for, and if it offers a shorter way, whether that was chosen. The page's warning that a walk hasn't arrived goes by those, and is only tested.
- Its steps are one unbroken walk from the route's start to its finish, or the other way if it's reversed.
- No step is on a segment that's closed that day. Each is either part of the route, or a detour that's no harder than the route's grade.
- Each step has the name, figures and directions that were entered for the way that it's walked. The totals, and each distance so far, are the sums of the steps.
- Reversing it swaps the climb and descent in its totals exactly, and keeps the distance.
- It says "Open" just when none of the route is closed, and its steps are then the route's own, in order. It says "Closed" just when it has no directions.

Of sights, on any route that can be saved (see "What's checked on every change"). A sight is within reach if open segments, none harder than the route's grade, join it to the start.

- Unless the walker chose the shorter way, a guide's steps pass every sight within reach.
- Marking a sight never closes a route.
- If the walk that the route would have with no sights passes every sight within reach, it's the day's walk.
- A walker who chooses the shorter way gets the walk with no sights if that's shorter, and else the day's walk. If a guide offers a shorter way, it is shorter, and has the totals and missed sights that the guide said. That it's offered whenever there is one is only tested.
- If a walk has a detour and misses one of its route's sights, it's "Cut short".

Of the list of routes, and a guide's two-week outlook:

- Every route is in the list, with its name and grade. Its card has the same label (such as "Detour"), totals, height chart and missed junctions and sights as its forward guide for that day.
- Each day of an outlook has the label of that day's guide, in either direction, with the same choice of the shorter way.

Of the choice of detours for the day's walk, on a route of any shape with any number of closures. A detour is allowed if it's open, is within the route's grade, and doesn't take the route's segment just before it or just after it. When detours are chosen again to take in sights, they may turn back at one, and may skip none that's within reach.

- No other allowed set of detours is better. The best loses the fewest stops of a summit or a loop, then has the fewest detours that cross or borrow the rest of the route, and then is the shortest. That counts the detours' own distance plus the open route that they miss, so it needn't be the shortest whole walk.
- A route is only closed if no allowed set leaves anything to walk. It only skips a summit or a loop if every allowed set does.
- Closing more segments never opens a saved route that's closed.
- No detour crosses or borrows the rest of the route if the walk could keep off it without losing a summit or a loop. None ever does on a saved route that has no sights and passes no junction twice.
- On a route that passes no junction twice, or a plain circuit, a detour that doesn't cross or borrow never gets to a junction of the route outside the part that it replaces.

A summit or a loop here is a part from which the route comes back to the same junction. A top that it only passes over is only sure to be kept if it's a sight. What's allowed is defined in src/planning/bypasses.stet. On a route that crosses itself, the proofs take the code's word for what "the rest of the route" is, so that's only tested. It has no bearing on whether a route is closed, or, if it has no sights, on how much of a summit or a loop is lost.

Of an editor's forecast, which gives each route the spans of days that a closure would change:

- A day from today on is in a span just when the route's walk or its label would differ, and the span has the label, distance and missed sights that it would then have. The spans are in order, and no two neighbors could be one.
- That's given the closures as they are and as they'd be. Working those out from the form, and listing every route that has spans, are only tested.

Of a route that an editor adds or edits:

- It's saved with the grade that the editor chose, or with a harder one that one of its own segments has.

Of a split that's saved:

- The segment was still as the form had it. It's replaced by two parts that meet at the new junction and have its difficulty. The first has the figures that were entered, and the two add up to the whole. No other segment changes.
- Each route has the name, start, finish, grade and sights that it had, and with nothing closed, the same distance, climb and descent.
- Both parts are closed on just the days that the whole was, and every other segment on just the days that it was.
- It's only tested that a route takes the two parts where it took the whole and keeps its other stops, that the parts have the names and directions that were entered, and that a split which fits is accepted.

Of every change that the server can make:

- Only an editor can change a junction, a segment, a route, its sights or a closure, or split a segment, and sending, withdrawing or declining a report changes none of them.
- A report is never reworded, and is only sent or withdrawn by its reporter. It's decided once, by an editor, and the decision is never changed.
- Each new decision is numbered after those before it. That "Recently decided" goes by those numbers is only tested.

Of reports:

- No guide, and nothing in the list of routes, depends on a report or on a decision.
- Accepting one adds just the closures that the editor would get by entering the same details themselves. It's only tested that those have the segment and days that were entered, and cover each part of a segment that has since been split.
- Accepting one records the closure that the editor entered. If that has another segment, other days or other words than the report, it's sent beside the report as a correction. If the two are the same, there's no correction. That comparing the words ignores nothing but spacing, and that the record has the right names for its segments, are only tested.
- A saved report is only opened for its reporter or an editor. A member who asks for a report by its id gets the same reply whatever other people have reported, or been told.
- A report or a list of reports that's sent to a member takes nothing from the accounts, where email addresses are kept.

## What's checked on every change
Nothing is saved that would leave a route with a gap, a segment above its grade, or a sight that it doesn't pass or that it starts at. Nor is anything that would leave a segment without its junctions, or a closure without its segment. Nor can a member set someone else's name.

So it's this check, and not a proof, that keeps a route's own segments within its grade, and its sights on it.

## What's only tested
- **The rules for detours, as NOTES.md words them.** A slow planner that shares no code with the real one tries every set of detours on drawn lines, circuits, loops and routes that turn back, with up to three closures, and with and without sights. Other drawn tests check that a walker passes no stop twice on a line, or on a circuit that needn't borrow, and gets to a summit or the far end of a route there and back if that can be reached. They also check that a route between two places is only closed if nothing joins them, and a circuit only if none of its stops has another way in.
- **The rest of a guide,** on drawn networks: the ends in its heading, its notes on each detour, the junctions that it says are missed, the junctions on its height chart, and the other reasons for calling it "Cut short". So are the outlook's 14 days, and that once a closure is added or edited, the list has on each day what the forecast said, or else what it had before.
- Which marks are saved, and that one goes once its route no longer passes it. Where the directions say to turn back, and which stops are picked out as sights.
- That nobody else can tell from any other reply, such as their own list of reports, that a report was sent, when it was, which address it came from, whether it was corrected, or what the editor answered. That an editor sees the right address.
- Who may give out roles, and invite or disable people. The proofs that say "only an editor" rely on that.
- The closures that a guide lists, walking times, unique names, the limit on waiting reports, and everything on the page. These have examples.
- That a report on a segment that has been split keeps its name and lists its parts. On drawn networks, that a split neither opens nor closes a route, and leaves the label and distance of a line or a circuit with no sights.
- On drawn presses, with the signal coming and going, that the walk or the list on the screen is the chosen one or says which it is. That each form with a map, but for a junction's dialog, keeps whatever is entered through a reload or Back. On drawn closures, that the question before a lift agrees with the guides after it.
- People acting at once, screens that are out of date, lost replies and crashes. That a split is saved whole or not at all rests on its being one change to the store, and is tested with crashes.
- Size. test/large_network.py runs 760 segments, 43 routes and 31 closures through the built server. On the machine where it was last measured, the list took 0.05 s, the slowest guide 0.25 s and a forecast 1.1 s, on up to four threads. With five sights on each route, picked so that it has to be planned twice, they took 0.08 s, 0.6 s and 2.2 s. With 100 more blocked routes of 200 segments and no sights, a forecast once took 27 s, and a request is given up after 30. A split took 2 ms, and once 0.2 s on a segment with 1,000 closures and 1,000 routes that each take it 100 times. The list of reports took 4 ms with 10,000 decided.

Run the tests with `stet test --scripts`.

## Finding your way
- src/planning/ works out a day's walk. Start at offers.stet, which has the claims. bypasses.stet says where a detour may go and what it costs, and cheapest.stet chooses them. sights.stet has them chosen again if they miss a sight, or keeps the shorter way. spans.stet finds the days on which a closure would change a walk, for the forecast in src/forecast.stet.
- src/guides.stet has the claims about what's sent, and src/privacy.stet has those about reports.
- src/splits.stet splits a segment and has the claims about that, and src/rerouting.stet puts the parts into each route.
- src/state.stet has the saved data and its rules, and src/access.stet says who may read what. The other files in src/ export what the page calls.
- share/ has the types and sums that both sides use.
- site/ is the page, which starts in site/src/app.stet.

The page uses Stet's look, data_table, zoomable, dialog, tabs, toasts, drafts and icons. It leaves two parts that might have fitted. A route isn't built with extra/sortable, since nearly any new order would break its chain. Junctions and segments are picked from a plain select or the map, since combobox's SelectField edits an optional text, and these fields are required and have types of their own.

## Putting it online
Stet's pages are experimental, and `stet doc KNOWN.pages` lists their known bugs.

For a hosting service, run `stet release --verify --target x86_64-linux-gnu` and then `stet deploy docker`, which adds a Dockerfile and out/backup. Ship everything in out/, and give it these settings. `stet doc DEPLOY BACKUPS` has the rest.
- HOST=0.0.0.0 serves other machines, and PORT is 8080 by default. HOSTS lists the names that people call it by, separated by commas, such as notes.example.com or a router's nas.lan or nas.fritz.box. The server refuses any other, apart from an address or a local name such as localhost.
- STET_BEHIND_PROXY=https says that a proxy in front of it handles TLS. With no proxy, as on a local network, set it to `none`. Passwords and cookies then travel unencrypted.
- DATA is the folder that it saves in, which has to be on a disk that lasts. After the first start, set DATA_THERE=1, so that it won't start empty if that disk is missing. Back it up with `out/backup --from FOLDER --to NEW_FOLDER`, and never with cp.
- TZ is the club's time zone, such as Europe/London, which decides when "today" ends. Without it that's the machine's, which in a container is usually UTC.
- ADMIN_EMAIL and ADMIN_PASSWORD add an admin. Use an address that's yours, since its mail can reset the password. If no admin can sign in, a new address adds another.
- SMTP is the mail relay's HOST:PORT, and SMTP_LOGIN is user:password@HOST if it needs a login. MAIL_FROM is the sender's address, and SITE_URL is where a mail's links lead.
