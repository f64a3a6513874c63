# Notes

## Open questions
The brief leaves these open. Each says what the app does today.

- **What makes a detour the shortest?** It's the shortest way from one end of the closure to the
  other, over suitable segments. Where that way would go back along the route, the walker turns off
  sooner or rejoins later, and is spared the walk there and back. So detours are compared by their
  own distance plus the distance of open route that they miss. Comparing whole walks instead would
  favor skipping most of a route. The rest of a circuit never counts as a detour by itself.
- **What if a closure cuts off a summit or a side loop?** If the route comes back through a junction
  that it has already passed, the part that can't be walked is left out. The route is then offered
  as "Cut short", and its guide names the junctions that are missed. It gets the same label if a
  detour takes a quarter or more off its distance.
- **Do walkers need an account?** No. Guides and closures are public, and only reporting needs one.
- **Who counts as a member?** Anyone who joins with an email address that they've confirmed. To have
  editors invite everyone instead, change share/joining.stet.

## Rules that must always hold
Who may do what:

- **Anyone** may read the routes, their guides, the map and the closures.
- **A member** may also report a closure, read their own reports and the replies to them, and
  withdraw one that's still waiting.
- **An editor** may also change junctions, segments, routes and closures, read every report, accept
  or decline it, and invite or disable members.
- **An admin** may also give out roles.

Guides:

1. A route that's offered is one unbroken walk from its start to its finish.
2. It never uses a segment that's closed on the chosen day.
3. Its detours are never harder than the route's own grade, and nor is any other part of it.
4. Each detour is the shortest suitable one. If there's none, the route isn't offered that day.
5. Reversing a route swaps its climb and descent exactly, with or without detours.

Reports:

6. A member's report changes no guide until an editor accepts it.
7. Only its reporter and the editors can read a report.
8. Nobody can send or withdraw a report in someone else's name, or reword one that has been sent.
9. A report is decided once, by an editor.

The network:

10. Only an editor can change a junction, a segment, a route or a closure.
11. A saved route is always an unbroken chain of segments, none of them harder than its grade. So a
    segment that a route uses can't be removed, and nor can a junction that a segment meets.

## Other rules that a user would notice
- The grades are easy, moderate, hard and severe. A segment has one grade for both directions.
- A closure shuts a whole segment in both directions, from its first day to its last, including
  both. With no last day, it lasts until an editor lifts it.
- "Today" is the day in the server's time zone.
- A route may pass a junction or a segment more than once, and has up to 200 segments.
- A segment can't be moved or regraded if that would break a route, or make it harder than its
  grade. The editor has to change the route first. Removing a segment removes its closures.
- No two junctions, segments or routes share a name, whatever its capitals.
- Totals add up the climb and descent that were entered for each segment. The height chart goes by
  the junctions' heights, with one top or dip between each two. A segment's form warns if the two
  disagree by over 10 m, but still saves it.
- Walking time is 4 km an hour, plus an hour for each 600 m of climb, rounded up to five minutes.
- A closure that's already over can't be reported, accepted or added. A past day's guide can be read,
  with a warning, and goes by the closures as they're recorded now.
- An editor may correct a report's segment, days and wording as they accept it. The closure is then
  public, without the reporter's name.
- A member may have 20 reports waiting. The list of reports shows the newest 50 that were decided.
