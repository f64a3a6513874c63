# Trail Guides

This web app keeps a hiking club's route guides true when paths close. A club's routes share many paths, so one washed-out bridge can spoil several guides. Here an editor enters each path once, as a segment between two junctions, and chains the segments into routes. Members report closures, and an editor accepts or declines each report after seeing a forecast of what it would do to the routes.

A walker picks a route, a direction and a day. They get directions, totals, a map and a height chart, with the shortest suitable detour round anything that's closed. A detour still takes in the route's sights, unless the walker chooses a shorter way that leaves them out.

## Trying it
You need Stet, and Node 22.15 or later. Start the server from this folder:

    ADMIN_EMAIL=you@example.com ADMIN_PASSWORD=a-long-password stet run

1. Open http://127.0.0.1:8080, press "Members' sign-in", and sign in with that address and password.
2. Press "Load a sample dale". It has six routes, and its Mill Bridge has been washed out.
3. Press "Riverside Way", which is labeled "Detour".

The guide is for a walk of 6.75 km, and above its directions it says:

> From Old Mill, take Weir Path and Willow Bank to rejoin the route at Alder Meadow. That adds 750 m.

Press "From Abbey Halt" to read it in the other direction, and its 70 m of climb and 40 m of descent swap. To start afresh, stop the server and delete the folder `data`.

You don't need an account to read the guides. Anyone can join as a member with a code that's mailed to them, which `stet run` prints. To have editors invite everyone instead, change share/joining.stet. An admin makes a member an editor on the People screen, and admins can demote or disable each other. NOTES.md has the rules in full.

## Limits
- A split can change the detour on a route that crosses itself, because the new junction is one more stop to lose. It also cuts off a route that's still unsaved on someone's device, and the stops from that segment on have to be chosen again.
- A split's form that comes back after a reload or Back goes by the segment as it is then, and doesn't point out that it has changed.
- Names that differ only by the spaces inside them count as different.
- Removing or regrading a segment has no forecast, and can close a route whose detour needed it.
- A walk may take a long loop to keep one stop.
- Drafts stay on the device through a sign-out. A junction's dialog isn't kept, so a reload closes it, and a notice quotes what was typed.
- There's no rate limit on reading the guides, and a request is given up after 30 seconds. With 760 segments and 43 routes, a guide takes under a second and a forecast two or three. With 100 more blocked routes of 200 segments, a forecast once took 27 seconds.

## What's proved
`stet prove` shows the following for every network, route and day. The proofs stop at the server's replies. They take the word of Stet's store and sign-in, and say nothing about timing, or about a call that panics or doesn't end.

**A guide is safe to follow.** It's only refused if there's no such route, and it's for the day and direction that were asked for. Its steps are one unbroken walk between the route's ends, and none is closed that day. Each step is part of the route, or is a detour within the route's grade.

**Its figures are right.** Each step has the words and figures that were entered for the way that it's walked, and the totals are their sums. Reversing it swaps its climb and descent exactly. It's "Open" just when none of the route is closed, and "Closed" just when it has no directions. A route's card in the list has the label and totals of its full walk, going forward, and each day of the two-week outlook has the label of that day's guide.

**Its detours are the best that are allowed,** in the order that NOTES.md gives. A route is only closed, or loses a summit or a loop, if no allowed detours would prevent that. Closing more segments never opens a route. What's allowed is defined in src/planning/bypasses.stet. On a route that crosses itself, the proofs take the code's word for what "the rest of the route" is.

**A walk passes every sight within reach,** unless the walker chose the shorter way. Marking a sight never closes a route, and a detour that misses one is labeled "Cut short". A shorter way that's offered really is shorter, and has the totals and missed sights that the guide said.

**A route's forecast is exact.** Given the closures as they are and as they'd be, it has just the days from today on when the walk would change, each with the right label, distance and missed sights.

**An editor's changes keep the routes.** A route is only saved harder than the editor chose if one of its segments needs that. The parts of a split segment add up to the whole, and are closed on just the days that it was. Each route keeps its ends, grade, sights and usual totals through a split.

**Only an editor can change a guide.** No guide depends on a report, and accepting one adds just the closures that the editor could have entered themselves. A report is only sent or withdrawn by its reporter, is never reworded, and is decided once, by an editor. If what was accepted differs from it, that's sent beside it as a correction.

**Reports are private.** A report is only opened for its reporter or an editor, and a member who asks for one by its id learns nothing of anyone else's. The reports that a member is sent take nothing from the accounts, where email addresses are kept.

## What's checked on every change
The server refuses to save a route with a gap, a segment above its grade, or a sight that it doesn't pass or that it starts at. So it's this check, and not a proof, that keeps a route's own segments within its grade, and the proofs about sights rely on it. The server also refuses a segment without its junctions, a closure without its segment, and a member's change to someone else's name.

## What's only tested
`stet test --scripts` runs the tests. They cover these things, which aren't proved:

- Everything on the page is only tested, including what its forms send and keep, and the warning that a walk hasn't arrived.
- A slow planner, which shares no code with the real one, checks on drawn networks that the detours follow NOTES.md as it's worded.
- Drawn networks also check a guide's notes on its detours, the junctions that it says are missed, its height chart, the other reasons for "Cut short", and that a shorter way is offered whenever there is one.
- Working out a forecast's closures from the form, and listing every route that would change, are only tested. So are the segments and days of an accepted report's closures, that a change of spacing isn't a correction, and the order of "Recently decided".
- It's only tested that a split which fits is accepted, that routes take its parts in the right places, and that the parts have the names and directions that were entered.
- Tests check who may give out roles, which the proofs about editors rely on, and that no other reply gives away a report or an address.
- Walking times, unique names, which sights are saved, the closures that a guide lists and the limit on waiting reports have examples.
- Scenes have people act at once, use screens that are out of date, lose replies and crash the server. test/large_network.py runs 760 segments through the built server.

## Finding your way
- src/planning/ works out a day's walk. Start at offers.stet, which has the claims.
- src/guides.stet and src/guides/ make the guide, the list and the outlook. guides/promises.stet says what a guide promises.
- src/state.stet and src/state/ have the saved data and its rules. src/access.stet says who may read what, and src/privacy.stet has the proofs about reports.
- Most other files in src/ export what the page calls, such as forecast.stet, reports.stet and splits.stet.
- share/ has the types and sums that both sides use, and site/ is the page, which starts in site/src/app.stet.
- Tests are beside the code, and the helpers that they share are in src/helpers/. AGENTS.md has advice for making a change.

The page uses Stet's look, data_table, zoomable, dialog, tabs, toasts, drafts and icons. It leaves two parts that might have fitted. A route isn't built with extra/sortable, since nearly any new order would break its chain. Junctions and segments are picked from a plain select or the map, since combobox's SelectField edits an optional text, and these fields are required and have types of their own.

## Putting it online
Stet's pages are experimental, and `stet doc KNOWN.pages` lists their known bugs.

For a hosting service, run `stet release --verify --target x86_64-linux-gnu` and then `stet deploy docker`, which adds a Dockerfile and out/backup. Ship everything in out/, and give it these settings. `stet doc DEPLOY BACKUPS` has the rest.
- HOST=0.0.0.0 serves other machines, and PORT is 8080 by default. HOSTS lists the names that people call it by, separated by commas, such as notes.example.com or a router's nas.lan or nas.fritz.box. The server refuses any other, apart from an address or a local name such as localhost.
- STET_BEHIND_PROXY=https says that a proxy in front of it handles TLS. With no proxy, as on a local network, set it to `none`. Passwords and cookies then travel unencrypted.
- DATA is the folder that it saves in, which has to be on a disk that lasts. After the first start, set DATA_THERE=1, so that it won't start empty if that disk is missing. Back it up with `out/backup --from FOLDER --to NEW_FOLDER`, and never with cp.
- TZ is the club's time zone, such as Europe/London, which decides when "today" ends. Without it that's the machine's, which in a container is usually UTC.
- ADMIN_EMAIL and ADMIN_PASSWORD add an admin. Use an address that's yours, since its mail can reset the password. If no admin can sign in, a new address adds another.
- SMTP is the mail relay's HOST:PORT, and SMTP_LOGIN is user:password@HOST if it needs a login. MAIL_FROM is the sender's address, and SITE_URL is where a mail's links lead.
