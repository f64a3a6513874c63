// People pick junctions, segments and routes by name, so no two of a kind may share one.
import calls
import unicode
import ./state { State }

pub type Kind = junction | segment | route

// The names that one of this kind can't have.
pub type Taken { kind: Kind, names: List<Text> }

// `except` is the id of the row that's being saved, which may keep its own name.
pub fn taken(db: State, kind: Kind, except: Text? = none) -> Taken {
  rows = match kind {
    :junction => db.junctions.all().map(row => (row.key(), Text(row.value().name)))
    :segment => db.segments.all().map(row => (row.key(), Text(row.value().name)))
    :route => db.routes.all().map(row => (row.key(), Text(row.value().name)))
  }

  Taken { kind, names: rows.filter(((id, _)) => id != except).map(((_, name)) => Text(name)) }
}

pub fn Taken.add(edit self, name: Str) { @names.push(name) }

pub fn Taken.check_is_free(self, name: Str, field: Str = "name") {
  wanted = unicode.name_key(name)
  if @names.first_where(other => unicode.name_key(other) == wanted) is some(same) {
    fail calls.invalid("There's already a {@kind.name} called {same}.", field: field)
  }
}
