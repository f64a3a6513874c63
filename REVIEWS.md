# Reviews

## 9 January 2027, of 27b5ce0
**No bug was found.** Five things are listed below for the owner to decide.

### What was tried
All of it was on the built server, by its calls and in Chromium.

- About 235,000 guides on drawn networks, with and without sights. None took a closed segment or
  misnamed what it missed. Each was read again after a split, which only changed a label or a distance
  on a route that comes back to a junction partway.
- Four callers splitting at once, with the server killed 12 times. No split was lost or half saved, each
  route kept its totals, and a waiting report still covered its whole path.
- Each kind of form that names a segment, left open during a split. The split's own form after a reload,
  Back, Cancel, a double press and another editor's change.
- Dates from the year 0 to 9999, half-typed dates, odd names and numbers, the longest directions, the
  limit of 200 segments, another time zone and a phone's width.
- Editors' calls from a visitor, a member and a demoted editor, a disabled account, and invitations to
  an address that's taken or outranks the editor.
- 760 segments and 150 closures. A forecast took 2 s with 60 routes of 25 segments, and 10 s with 13
  more of 200. The list and a guide took 0.1 s or less.

### For the owner to decide
1. **A split can change a day's walk a great deal, on a route that crosses itself.** NOTES.md names this
   gap. Enter AB 3,000 m, BC 2,700 m, CA 1,300 m, AD 2,200 m and DC 2,100 m, all easy. Make the route
   A, B, C, A, D, C, mark D, and close CA. It's a "Detour" of 9,900 m that misses nothing. Split DC, which
   is open, and it's "Cut short", 4,300 m, and misses B. The same paths are open as before, and the
   split's form shows no forecast.
2. **A split costs an unsaved route every stop after that segment.** NOTES.md names this too. On the
   sample, start a route by Church Path, Drove Road, Peat Track, Beck Side and Falls Walk. Split Drove
   Road, and go back to the draft. Only Church Path is shown, and taking the two parts doesn't bring back
   the other three. The form's warning doesn't mention a split. An unsaved change to a saved route's
   stops is cut off in the same place.
3. **Back lets a split be saved on a segment that has changed, with no notice.** Fill in the split of Peat
   Track with a first part of 800 m, and look at Closures. Another editor makes Peat Track 3,000 m long.
   Press Back, and the form is filled in as it was. It saves, with a second part of 2,200 m where it had
   shown 1,300 m. The form does show the new figures, so this may count as opening it again. On a form
   that stays open, the same split is refused.
4. **Two names can look the same.** Split Peat Track, and call the second part `Peat  Track`, with two
   spaces. It's saved, and Heron Tarn Round's directions show "Peat Track" twice. A space at the end of a
   name is caught, but not one more in the middle.
5. **A report that has waited long can vanish as it's decided.** "Recently decided" has the 50 that were
   sent last, and not the 50 that were decided last. Send a report, then send and decline 50 more, and
   decline the first with a reply. It's in neither the editor's list nor its reporter's.

## 9 January 2027, again, of edeb663
**No bug was found.** This review looked where the one above didn't, and adds six things for the owner
to decide.

### What was tried
All of it was on the built server, by its calls and in Chromium.

- Upgrades from data saved by 057e224, 3ed7eaf and dceaf97, with a guide left open. Nothing saved was lost.
- Every set of one, two or three closures on the sample, which is 9,366 guides. Those with one closure
  were read through, and the rest were searched for needless turns and loops.
- Two editors on one segment, closure, junction or route, with a reload, Back or a closed tab between.
  Two drafts of new routes in two tabs. No editor's save was undone.
- Joining, a session that ends in mid-report, someone else signing in at that tab, Back after signing
  out, repeated invitations, and a restart after the first admin was disabled.
- What a visitor's open page is sent when a member reports, which is nothing. Markup, control characters
  and emoji in a report, followed through to a guide.
- Guides and forms left open over midnight, nine settings of TZ, no network, mistyped addresses, dates
  typed key by key, and the print layout.
- Clicks, taps and drags on the map, sorting and searching the segments, and the height chart's extremes.
  The page stayed quick with 760 segments and a route of 200.

Backups weren't tried, since `stet deploy docker` needs a tool that this copy of Stet leaves out.

### For the owner to decide
Each starts from the sample, on the day that it's loaded.

6. **Removing or regrading a segment can close a route, with no warning.** Remove Willow Bank, which only
   detours use. The page just asks "Remove Willow Bank?". Riverside Way is then "Closed", and Heron Tarn
   Round is "Cut short". Regrading it as moderate closes Riverside Way too. A closure gets a forecast, and
   these don't.
7. **With no signal, a guide shows one day's walk under another day's date.** Close Abbey Drive for
   tomorrow, open Silver Falls Stroll, go offline, and enter tomorrow in "Walking on". The field and the
   address say tomorrow, but the directions are today's, along Abbey Drive. An open route's guide doesn't
   name its day on the screen. The outlook is right, and a notice says that the page "couldn't be brought
   up to date", but once that's dismissed it stays away.
8. **A walk can go round a loop that leads nowhere.** Close Miners' Rake, Peat Track and Tarn Screes. Grey
   Pike is 16,350 m, and goes from Beech Gate to Shepherd's Hut, Larch Knoll and back to Beech Gate before
   it goes on. That 5,600 m only keeps the hut, since the summit is missed either way. It follows NOTES.md's
   "fewest stops lost", and no shorter way is offered, since the route has no sights.
9. **A member isn't shown what was accepted.** Report Peat Track as closed for 30 days, and have the editor
   accept it as Tarn Steps, until tomorrow, with no reply. The member's list says "Peat Track", "Accepted"
   and their own dates, though the guides have Peat Track as open. No screen shows that it was corrected.
10. **Lifting a closure may not reopen its segment, though the page says so.** Report Mill Bridge, which is
    already closed, and accept that. It now has two closures. Lifting one says "The guides will stop
    avoiding it", and they go on avoiding it.
11. **One click on the map stops a form from being filled in again.** Start a split of Peat Track, type in
    its fields, and click the map for the spot, as the form asks. Reload, or look at Closures and press
    Back. The form starts over, and a notice quotes what was typed, to be copied back by hand. The forms
    for a closure and a review do the same. With no click on the map, they come back filled in.
