# Trail Guides

A hiking club's route guides, built from shared trail segments. Walkers pick a route, a direction and a day, and get directions, totals, a map and a height chart, with the shortest suitable detour round any closure. Members report closures. Editors keep the network, and see what a report would do to each route before they accept it. NOTES.md has the rules, and the questions that the brief left open.

    ADMIN_EMAIL=you@example.com ADMIN_PASSWORD=a-long-password stet run --watch

Open http://127.0.0.1:8081, sign in, and press "Load a sample dale" to look around. To start afresh afterward, stop the server and delete its data folder. It needs Node 22.15 or later.

Anyone can read the guides, and anyone can join with a code that's mailed to them, which `stet run` prints. Admins make people editors on the People screen, and can demote or disable each other. Editors can invite members and disable them.

## What's proved
`stet prove` shows these for every network, route and day:

- A route that's offered is one unbroken walk from its start to its finish, in either direction.
- No step of a guide is on a segment that's closed that day, and no detour is harder than the route's grade.
- Reversing an offered walk swaps its climb and descent exactly, and keeps its distance.
- A route with nothing closed on it is always offered, with no detour.
- The search between two junctions finds a shortest way over the paths that it's given, if there is one.

It shows these for every change that the server can make:

- Only an editor can change a junction, a segment, a route or a closure, and sending or withdrawing a report changes none of them.
- A report is never reworded, and is only sent or withdrawn by its reporter. It's decided once, by an editor.

Only one function can open a saved report, and it's proved to do so just for its reporter or an editor. The proofs take the word of Stet's store, and say nothing about a call that panics.

## What's checked on every change
Nothing is saved that would leave a route with a gap or a segment above its grade, a segment without its junctions, or a report as a closure without its being accepted.

## What's only tested
- **Which detour is chosen,** and that one is offered whenever it could be. Where it leaves and rejoins the route is compared with a slow search on drawn networks, for one closed stretch on a route that doesn't cross itself. Circuits, routes that turn back and several closures have examples.
- That a waiting or declined report shows in no guide, and that nobody else can tell it was sent or read the editor's reply.
- The words, totals and drawings on the page, the list of routes, and what an editor is shown of a closure's effects.
- People acting at once, screens that are out of date, lost replies and crashes.
- Size. test/large_network.py runs 760 segments, 41 routes and 30 closures through the built server. On the machine where it was written, the list took 0.2 s and the slowest guide 0.8 s.

Run the tests with `stet test --scripts`.

## Finding your way
- src/planning/ works out a day's walk. Start at offers.stet, which has the claims.
- src/state.stet has the saved data and its rules, and src/access.stet says who may read what. The other files in src/ export what the page calls.
- share/ has the types and sums that both sides use.
- site/ is the page, which starts in site/src/app.stet.

The page uses Stet's look, data_table, zoomable, dialog, tabs, toasts and icons. It leaves two parts that might have fitted. A route isn't built with extra/sortable, since nearly any new order would break its chain. Junctions and segments are picked from a plain select or the map, since combobox's SelectField edits an optional text, and these fields are required and have types of their own.

## Putting it online
Stet's pages are experimental, and `stet doc KNOWN.pages` lists their known bugs.

For a hosting service, run `stet release --verify --target x86_64-linux-gnu` and then `stet deploy docker`, which adds a Dockerfile and out/backup. Ship everything in out/, and give it these settings. `stet doc DEPLOY BACKUPS` has the rest.
- HOST=0.0.0.0 serves other machines, and PORT is 8080 by default. HOSTS lists the names that people call it by, separated by commas, such as notes.example.com or a router's nas.lan or nas.fritz.box. The server refuses any other, apart from an address or a local name such as localhost.
- STET_BEHIND_PROXY=https says that a proxy in front of it handles TLS. With no proxy, as on a local network, set it to `none`. Passwords and cookies then travel unencrypted.
- DATA is the folder that it saves in, which has to be on a disk that lasts. After the first start, set DATA_THERE=1, so that it won't start empty if that disk is missing. Back it up with `out/backup --from FOLDER --to NEW_FOLDER`, and never with cp.
- TZ is the club's time zone, such as Europe/London, which decides when "today" ends. Without it that's the machine's, which in a container is usually UTC.
- ADMIN_EMAIL and ADMIN_PASSWORD add an admin. Use an address that's yours, since its mail can reset the password. If no admin can sign in, a new address adds another.
- SMTP is the mail relay's HOST:PORT, and SMTP_LOGIN is user:password@HOST if it needs a login. MAIL_FROM is the sender's address, and SITE_URL is where a mail's links lead.
