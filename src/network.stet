// The network as anyone may read it.
import server/backend { User }
import ../share/atlas { Atlas }
import ./state { State }

pub fn atlas_of(db: State) -> Atlas { Atlas { junctions: db.junctions.all().to_map() } }

export query atlas(_user: User?, db: State) -> Atlas by anyone { atlas_of(db) }
