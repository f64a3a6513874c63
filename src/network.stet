// The network as anyone may read it.
import server/backend { Staff, User }
import ../share/atlas { Atlas }
import ./planning/offers { Ground }
import ./state { State }

pub fn atlas_of(db: State) -> Atlas {
  Atlas { junctions: db.junctions.all().to_map(), segments: db.segments.all().to_map() }
}

pub fn ground_of(db: State) -> Ground {
  Ground { segments: db.segments.all().to_map(), closures: db.closures.all().values() }
}

export query atlas(_user: User?, db: State) -> Atlas by anyone { atlas_of(db) }

// An editor's screens await this one, so that anyone else is told before they fill in a form.
export query atlas_to_edit(_: Staff, db: State) -> Atlas { atlas_of(db) }
