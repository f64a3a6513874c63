# Reviews

## 9 January 2027, of 27b5ce0
**No bug was found.** Five things are listed below for the owner to decide.

### What was tried
All of it was on the built server, by its calls and in Chromium.

- About 235,000 guides on drawn networks, with and without sights. None took a closed segment or
  misnamed what it missed. Each was read again after a split, which only changed a label or a distance
  on a route that comes back to a junction partway.
- Four callers splitting at once, with the server killed 12 times. No split was lost or half saved, each
  route kept its totals, and a waiting report still covered its whole path.
- Each kind of form that names a segment, left open during a split. The split's own form after a reload,
  Back, Cancel, a double press and another editor's change.
- Dates from the year 0 to 9999, half-typed dates, odd names and numbers, the longest directions, the
  limit of 200 segments, another time zone and a phone's width.
- Editors' calls from a visitor, a member and a demoted editor, a disabled account, and invitations to
  an address that's taken or outranks the editor.
- 760 segments and 150 closures. A forecast took 2 s with 60 routes of 25 segments, and 10 s with 13
  more of 200. The list and a guide took 0.1 s or less.

### For the owner to decide
1. **A split can change a day's walk a great deal, on a route that crosses itself.** NOTES.md names this
   gap. Enter AB 3,000 m, BC 2,700 m, CA 1,300 m, AD 2,200 m and DC 2,100 m, all easy. Make the route
   A, B, C, A, D, C, mark D, and close CA. It's a "Detour" of 9,900 m that misses nothing. Split DC, which
   is open, and it's "Cut short", 4,300 m, and misses B. The same paths are open as before, and the
   split's form shows no forecast.
2. **A split costs an unsaved route every stop after that segment.** NOTES.md names this too. On the
   sample, start a route by Church Path, Drove Road, Peat Track, Beck Side and Falls Walk. Split Drove
   Road, and go back to the draft. Only Church Path is shown, and taking the two parts doesn't bring back
   the other three. The form's warning doesn't mention a split. An unsaved change to a saved route's
   stops is cut off in the same place.
3. **Back lets a split be saved on a segment that has changed, with no notice.** Fill in the split of Peat
   Track with a first part of 800 m, and look at Closures. Another editor makes Peat Track 3,000 m long.
   Press Back, and the form is filled in as it was. It saves, with a second part of 2,200 m where it had
   shown 1,300 m. The form does show the new figures, so this may count as opening it again. On a form
   that stays open, the same split is refused.
4. **Two names can look the same.** Split Peat Track, and call the second part `Peat  Track`, with two
   spaces. It's saved, and Heron Tarn Round's directions show "Peat Track" twice. A space at the end of a
   name is caught, but not one more in the middle.
5. **A report that has waited long can vanish as it's decided.** "Recently decided" has the 50 that were
   sent last, and not the 50 that were decided last. Send a report, then send and decline 50 more, and
   decline the first with a reply. It's in neither the editor's list nor its reporter's.
