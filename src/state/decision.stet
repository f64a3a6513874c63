// What an editor decided about a report.
part of state

pub type Reply = Text where it.char_count() <= 500, "Keep the reply to 500 characters."

// The closure as an editor accepted it, and what the segments that it shut were called then. It's
// a copy, since any of those may be changed or removed.
pub data Acceptance { closure: Closure, segment_names: List<Text> }

// All of it is sent to the reporter if it corrects their report, so add nothing that they can't
// see.
pub Acceptance is Json

// Early releases didn't record what was accepted, so only they have saved an `accepted_unrecorded`.
pub type Verdict = declined | accepted(Acceptance) | accepted_unrecorded

// The private fields are as one release after another has saved them. Other modules go by `verdict`
// and `place`.
pub type Decision {
  is_accepted: Bool,
  pub reply: Reply,
  acceptance: Acceptance? = none,
  number: Int = 0,
}

pub Decision is store.Row

pub fn Decision.new(verdict: Verdict, reply: Reply, place: Int?) -> Decision {
  claim result.verdict() == verdict

  Decision {
    is_accepted: verdict is not :declined,
    reply,
    acceptance: if verdict is :accepted(it) { it } else { none },
    number: place else 0,
  }
}

pub fn Decision.verdict(self) -> Verdict {
  if @acceptance is some(it) { return :accepted(it) }
  if @is_accepted { :accepted_unrecorded } else { :declined }
}

// Its place among all decisions, from 1, whatever the clock did. It's none for an early release's,
// which came before any that has one.
pub fn Decision.place(self) -> Int? {
  if @number == 0 { none } else { @number }
}

// No decision is ever removed, so their count gives the next place.
pub fn State.decide(edit self, report_id: Str, verdict: Verdict, reply: Reply) {
  @decisions.insert(report_id, Decision(verdict, reply, @decisions.size() + 1))
}
