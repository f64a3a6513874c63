// The network as anyone may read it.
import time { Date }
import server/backend { Staff, User }
import ../share/atlas { Atlas }
import ./planning/offers { Ground }
import ./state { State }

pub fn atlas_of(db: State) -> Atlas {
  claim every id: Text { result.junctions.get(id) == db.junctions.row(id) }
  claim every id: Text { result.segments.get(id) == db.segments.row(id) }

  Atlas { junctions: db.junctions.all().to_map(), segments: db.segments.all().to_map() }
}

pub fn ground_of(db: State) -> Ground {
  claim every id: Text { result.segments.get(id) == db.segments.row(id) }
  claim every id: Text {
    every day: Date { result.is_closed(id, day) == is_closed(db, id, day) }
  }

  Ground { segments: db.segments.all().to_map(), closures: db.closures.all().values() }
}

pub spec fn is_closed(db: State, segment: Str, day: Date) -> Bool {
  any key: Text {
    db.closures.row(key) is some(closure)
      and closure.segment == segment
      and closure.first_day <= day
      and day <= (closure.last_day else day)
  }
}

export query atlas(_user: User?, db: State) -> Atlas by anyone { atlas_of(db) }

// An editor's screens await this one, so that anyone else is told before they fill in a form.
export query atlas_to_edit(_: Staff, db: State) -> Atlas { atlas_of(db) }
