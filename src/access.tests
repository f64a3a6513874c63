import server/access_test { Customer }
import server/scenarios { anonymous, wait }
import server/two_worlds
import ../share/closure { Closure, Reason }
import ./account { joined, signed_in }
import ./guides
import ./helpers/edits { editor_of_sample }
import ./helpers/reporting { landslip }
import ./main { play }
import ./people { invited }
import ./reports

// This fails if a user can see or change what's another's, or use what's only for staff. It finds
// each export by itself, apart from those that are listed here as meant for everyone.
test "each route keeps users apart" with scenarios {
  set_time_limit(5m)
  access_test.run(play_with_sample, set_up_users, [
    :shared("/_calls/account/join"),
    :shared("/_calls/reset/*"),
    :shared("/_calls/closures/board"),
    :shared("/_calls/guides/*"),
    :shared("/_calls/network/atlas"),
  ])
}

// The test above lets a `:shared` route send anything. This one plays a scene twice, changing only
// a secret, and fails if any route then sends an outsider something different.
test "only staff can tell what a member's email address is" with scenarios {
  set_time_limit(5m)
  two_worlds.run(play, worlds => {
    (admin, (bo, _)) = (signed_in("admin"), invited("bo"))
    _ = worlds.secretly_either(
      owner: admin,
      outsiders: [bo, anonymous()],
      () => admin.post_call(Server.people.invite("Ann", "ann@example.com", :member)),
      () => admin.post_call(Server.people.invite("Ann", "amy@example.com", :member)),
    )
  })
}

test "only staff can tell which address a report came from, even once it's accepted"
    with scenarios {
  set_time_limit(5m)
  two_worlds.run(play, worlds => {
    (editor, bo) = (editor_of_sample(), joined("bo"))
    (ann, stranger) = (joined("ann"), joined("stranger", known_as: "ann"))
    sending = Server.reports.send(landslip())
    _ = worlds.secretly_either(
      owner: editor,
      outsiders: [bo, anonymous()],
      () => ann.post_call(sending),
      () => stranger.post_call(sending),
    )
    id = editor.send(Server.reports.inbox()).waiting[0].id
    editor.send(Server.reports.accept(id, "", landslip()))
    _ = bo.post_call(Server.reports.one(id))
    _ = bo.send(Server.guides.guide("riverside", :forward, landslip().first_day))
  })
}

test "only its reporter and the editors can tell that a report has been sent" with scenarios {
  set_time_limit(5m)
  two_worlds.run(play, worlds => {
    _ = editor_of_sample()
    (ann, bo) = (joined("ann"), joined("bo"))
    _ = worlds.secretly(
      owner: ann,
      outsiders: [bo, anonymous()],
      () => ann.post_call(Server.reports.send(landslip())),
    )
    _ = bo.send(Server.guides.guide("riverside", :forward, landslip().first_day))
  })
}

// Everyone sees the closure, as the editor worded it, but not the reply or the report behind it.
test "only its reporter and the editors can tell what the reply to a report was" with scenarios {
  set_time_limit(5m)
  two_worlds.run(play, worlds => {
    (editor, ann, bo) = (editor_of_sample(), joined("ann"), joined("bo"))
    ann.send(Server.reports.send(landslip()))
    id = ann.send(Server.reports.inbox()).waiting[0].id
    _ = worlds.secretly_either(
      owner: editor,
      outsiders: [bo, anonymous()],
      () => editor.post_call(Server.reports.accept(id, "Thanks, Ann.", landslip())),
      () => editor.post_call(Server.reports.accept(id, "Stay off it next time.", landslip())),
    )
    _ = bo.post_call(Server.reports.one(id))
    _ = bo.send(Server.guides.guide("riverside", :forward, landslip().first_day))
  })
}

// The closure is the same in both worlds.
test "only its reporter and the editors can tell that a report was corrected" with scenarios {
  set_time_limit(5m)
  two_worlds.run(play, worlds => {
    (editor, ann, bo) = (editor_of_sample(), joined("ann"), joined("bo"))
    _ = worlds.secretly_either(
      owner: ann,
      outsiders: [bo, anonymous()],
      () => ann.post_call(Server.reports.send(Closure { ..landslip(), segment: "peat-track" })),
      () => ann.post_call(Server.reports.send(landslip())),
    )
    id = editor.send(Server.reports.inbox()).waiting[0].id
    editor.send(Server.reports.accept(id, "", landslip()))
    _ = bo.post_call(Server.reports.one(id))
    _ = bo.send(Server.guides.guide("riverside", :forward, landslip().first_day))
  })
}

// Someone who knows who was on the path at that time could tell who the reporter was.
test "an accepted report's closure doesn't show when the report was sent" with scenarios {
  set_time_limit(5m)
  two_worlds.run(play, worlds => {
    (editor, ann, bo) = (editor_of_sample(), joined("ann"), joined("bo"))
    sending = Server.reports.send(landslip())
    _ = worlds.secretly_either(
      owner: ann,
      outsiders: [bo, anonymous()],
      () => {
        wait(1m)
        ann.post_call(sending)
      },
      () => ann.post_call(sending),
    )
    id = editor.send(Server.reports.inbox()).waiting[0].id
    editor.send(Server.reports.accept(id, "", landslip()))
    _ = bo.send(Server.guides.guide("riverside", :forward, landslip().first_day))
  })
}

// List what a lower role may use after `except`, so that a route that's added later is refused too.
const only_for_admins = """
  /_calls/people/* except /_calls/people/list /_calls/people/invite /_calls/people/withdraw
  /_calls/people/set_disabled
  """

// This is called for each of two users, on one server. If the test can't make an export work, it
// prints a line to add here, and a release waits for that.
fn set_up_users(name: Str) -> Customer {
  (user, signed_out, admin) = (joined(name), joined("old-{name}"), signed_in("admin"))
  expect signed_out.post("/_calls/sign_out", "").status() == 204
  ((clerk, _), (leaver, leaver_id)) =
    (invited("clerk-{name}", :editor), invited("left-{name}", :editor))
  user.send(Server.reports.send(Closure { ..landslip(), reason: Reason("Seen by {name}") }))
  leaver.send(Server.reports.send(landslip()))
  Customer {
    people: [user],
    staff: [copy admin, copy clerk],  // They may see every user's data.
    staff_only: [
      "/_calls/people/*",
      "/_calls/closures/* except /_calls/closures/board",
      "/_calls/reports/accept",
      "/_calls/reports/decline",
      "/_calls/forecast/*",
      "/_calls/effects/*",
      "/_calls/sample/*",
      "/_calls/club_routes/*",
      "/_calls/junctions/*",
      "/_calls/segments/*",
      "/_calls/splits/*",
      "/_calls/network/atlas_to_edit",
    ],
    refused: [(signed_out, "/_calls/account/my_name"), (clerk, only_for_admins)],
    leavers: [(leaver, admin.new_call(Server.people.set_disabled(leaver_id, true)))],
  }
}

fn play_with_sample(scene: fn()) {
  play(() => {
    _ = editor_of_sample()
    scene()
  })
}
