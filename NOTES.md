# Notes

## Open questions
There are none.

## Rules that must always hold
Who may do what:

1. Anyone may read the routes, their guides, the map and the closures. Only an editor can change a
   junction, a segment, a route, its sights or a closure, so a member's report changes no guide until
   an editor accepts it.
2. A member may send reports, and withdraw one that's still waiting, but never for another account.
   Nobody can reword one that has been sent. It's decided once, by an editor.
3. Only its reporter and the editors can read a report, or what became of it. Nobody but an editor is
   sent another person's email address.
4. An editor may do all that a member may, and invite or disable members. An admin may also give out
   roles.

Guides, including the shorter way:

5. A walk that's offered is unbroken from the route's start to its finish, and uses no segment that's
   closed on the chosen day.
6. No part of a route, or of a detour on it, is harder than the route's grade. A route is only saved
   harder than the editor chose if one of its own segments needs that.
7. Its detours are the best ones that are allowed, as "Detours", "Sights" and "The shorter way" below
   have it. So no route is closed, or loses a summit or a loop, while those rules allow a way round
   that keeps it.
8. Closing another segment never opens a closed route, and marking a sight never closes one.
9. Unless the walker chose the shorter way, a walk passes every sight within reach.
10. Reversing a route swaps its climb and descent exactly, with or without detours.
11. A walk that stays on the screen is the one that the walker chose, or the page says which it is.

The network:

12. A saved route is an unbroken chain of segments, and its sights are junctions that it passes, other
    than its start. So a segment that a route uses can't be removed, and nor can a junction that a
    segment meets.
13. Once a closure is saved, each route has, on every day from today on, the label, distance and
    missed sights that the forecast gave it, or else those that it had before.
14. A split is saved whole or not at all. Each route keeps its start, finish, grade and sights, and its
    usual distance, climb and descent. Both parts are closed on just the days that the whole was.

## Other rules that a user would notice
Detours:

- A detour goes over open segments within the route's grade. It never takes the segment that the
  route has just before it or just after it, so a plain circuit with no other paths is closed if any
  of it is.
- It keeps off the rest of the route whenever it can, so that a walker doesn't pass the finish or a
  later junction and then come back to it. It only crosses or borrows the rest if the route would
  otherwise be closed, or would lose more of a summit or a loop. So with Beech Wood closed, Beech Wood
  Loop is a small loop from Old Mill.
- The part that a detour replaces isn't "the rest". On a route that crosses itself, the rest ends
  where the route is back at the detour's other end, and leaves out a loop that begins where the
  detour leaves or rejoins.
- Where the route comes back through a junction that it has already passed, as from a summit or round
  a loop, the part between may be left out. The route is then "Cut short". It gets the same label if
  detours take a quarter or more off its distance. A guide names any junctions that are missed.
- A day's detours are chosen together, by these in order:
  1. the fewest stops lost with a summit or a loop
  2. the fewest detours that cross or borrow the rest of the route
  3. the shortest, which is their own distance plus the distance of open route that they miss.
     Comparing whole walks instead would favor skipping most of a route.
  4. the least walking on detours, and then the fewest detours
- Two detours may share a path, so a walker may take that one twice.
- A walk may borrow just to get to the foot of a summit that's shut, since that's a stop of the route.
- A top that a route only passes through isn't kept, unless it's marked as a sight.

Sights:

- An editor marks them on a route's form, and they belong to that route. A mark goes once the saved
  route no longer passes that junction, or starts there, even if that's because a segment was moved.
  Until the form is saved, a mark comes back with its stop.
- A sight is within reach if open segments, none harder than the route's grade, join it to the start.
- If the walk that the route would have with no sights passes every sight within reach, that's the
  day's walk. If none is within reach, a closed route stays closed.
- Otherwise the detours are chosen again, in the same order, but none may skip a stop at a sight
  within reach. A detour that leaves from a sight may take the segment just before it, and one that
  rejoins at a sight may take the segment just after it. That counts as borrowing, as it would for any
  other part of the route.
- There's no limit on the distance that this adds. A route whose finish can't be reached is closed.
- A walk that misses a sight is "Cut short", whether or not the sight is within reach.
- Where a walk leaves a sight by the segment that it came on, the directions say to turn back, even
  if that's the route's usual way.
- A card names its route's sights, in the order that the route first comes to them. A card and a guide
  name missed sights apart from other missed junctions.

The shorter way:

- It's the walk that the route would have with no sights, on a day when that's of less distance than
  the day's walk. The guide gives its distance, its time and the sights that it misses.
- A walker's choice of it is in the guide's address, and the outlook follows it. On a day with no
  shorter way they see the day's walk, and the choice stays. The list and the forecast ignore it.

A walk that hasn't arrived:

- Rule 11's warning names the day, direction and way of both walks. It comes within a second, and
  can't be dismissed. The list has one for its day.
- There's none for going back to the full walk on a day with no shorter way, since that's the same walk.

An editor's forecast:

- It lists, by name, each route whose walk would differ if the form were saved, even if its label and
  distance wouldn't. For an edit, that takes in the days that the closure would no longer cover.
- Under each route are the days that would differ, as spans in order, each with the label and distance
  that the route would then have, and the sights that it would miss. Days that follow one another with
  the same three make one span. A "Closed" span names no missed sights.
- On a phone, it comes before the buttons that accept or save.
- The form can be used, and saved, while the forecast is being worked out. That's done again if the
  form's segment or days change, and within about 2 seconds of midnight, or of someone else's change
  to a segment, a route or a closure. The old one is taken down meanwhile.
- There's none while the form's last day is before its first, since that can't be saved.

Splitting a segment:

- An editor enters the new junction, the figures of the first part, which runs from the segment's
  "From" junction, and each part's name and directions. The second part gets what's left of the
  figures. Both have the segment's difficulty, and its choice of a top or a dip.
- The spot starts midway between the ends, the first part's name as the old one, and all the
  directions as the old ones. The form warns of figures that don't fit the heights, as a segment's does.
- Each part is at least 1 m long, and the first can't climb or descend more than the whole. Either part
  may keep the old name, but not both. A refusal names its field, and keeps what was typed.
- It's refused if the segment has been changed, split or removed since the form was opened, or if a
  route would have over 200 segments.
- A route takes both parts each time that it took the segment, in the order that it comes to them. The
  new junction is a stop like any other, and isn't a sight until it's marked.
- It doesn't ask which part a closure or a report is about. Each of the segment's closures, even one
  that's over, becomes one for each part. From then on they're edited and lifted separately.
- A report on the segment keeps the old name, and lists the parts that there are now. Accepting it
  closes them all, as its forecast shows, unless the editor picks one. A new report or closure that
  arrives just after the split covers them all too.

Reports:

- Members may share a name, so an editor sees the reporter's email address beside it on every report,
  even one that's decided or is from a disabled account.
- An editor may correct a report's segment, days and wording as they accept it. The closure is then
  public, without the reporter's name or address, or the time of the report.
- A report that was accepted with any of those changed is "Accepted as corrected", and shows what was
  accepted beside what was sent. Closing all of a segment that has been split isn't a change, and nor is
  a stray space or line break. Picking one part is. A report that was accepted before such records
  were kept is just "Accepted".
- That record never changes, so it has the names that its segments had when it was accepted.
- Only the Accept and Decline buttons decide a report. Enter in a field does nothing.
- A member may have 20 reports waiting.
- "Recently decided" has the 50 reports that were decided last, of those that the reader may see, with
  the latest decision first. Any that were decided before their order was kept come after the rest, with
  the newest report first.

A form that hasn't been saved:

- A route, a split, a report, a closure or a review stays on the device, with what was picked on its
  map, until it's saved, decided or canceled. Only the account that began it is shown it.
- If the form would now start differently, as a new report does on another day, what was entered is
  listed above it, and "Continue here" puts it back.
- Changing a route's start only replaces its stops once the editor goes on from there.

Everything else:

- The grades are easy, moderate, hard and severe. A segment has one grade for both directions.
- A closure shuts a whole segment in both directions, from its first day to its last, including
  both. With no last day, it lasts until an editor lifts it.
- "Lift" lifts one closure. If the segment has others that aren't over when it's pressed, the question
  gives the days of each, and otherwise says that the guides will stop avoiding it.
- The map's zoom buttons cover no stop when a guide opens.
- A route may pass a junction or a segment more than once, and has up to 200 segments.
- Moving or regrading a segment is refused if that would break rule 6 or 12, so the editor has to
  change the route first. Removing a segment removes its closures.
- A route's form raises its grade for a harder segment, and puts it back if that's removed, even
  after a reload. A grade that the editor picks below a segment's is refused when they save. A
  raised grade is the editor's own once it's saved.
- No two junctions, segments or routes share a name, whatever its capitals.
- Totals add up the climb and descent that were entered for each segment. The height chart goes by
  the junctions' heights, with one top or dip between each two. A segment's form warns if the two
  disagree by over 10 m, but still saves it.
- Walking time is 4 km an hour, plus an hour for each 600 m of climb, rounded up to five minutes.
- A closure that's already over can't be reported, accepted or added. A past day's guide can be read,
  with a warning, and goes by the closures as they're recorded now.
