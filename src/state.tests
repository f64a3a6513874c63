// These tests break each rule on purpose. The mutations never do, so nothing else would notice if a
// rule were weakened or removed.

const ford = Junction { name: "Ford", height: 100 }

fn sample_state() -> State {
  var sample = State {}
  sample.junctions.insert("ford", ford)
  sample
}

// "ed" is an editor, and anyone else is a member.
fn is_allowed(user_id: Str, make_edit: fn(edit State)) -> Bool {
  before = sample_state()
  role: Role = if user_id == "ed" { :editor } else { :member }
  var after = copy before, tx = saved_state.fake_tx(user_id, Moment.epoch(), role.rank())
  make_edit(edit after)
  saved_state.run_rules(before, after, edit tx)
  tx.broken_rule is none
}

fn is_only_for_editors(make_edit: fn(edit State)) -> Bool {
  is_allowed("ed", make_edit) and not is_allowed("ann", make_edit)
}

test "only an editor can set someone else's name" {
  expect is_allowed("ann", db => db.names.put("ann", "Ann"))
  expect is_only_for_editors(db => db.names.put("bo", "Bo"))
}

test "only an editor can change what guides are made from" {
  expect is_only_for_editors(db => db.junctions.put("new", ford))
  expect is_only_for_editors(db => db.junctions.put("ford", Junction { ..ford, height: 101 }))
}
