// People pick junctions, segments and routes by name, so no two of a kind may share one.
import calls
import unicode

// `kind` is a word such as "junction", and `taken` has the names of the others.
pub fn check_is_free(name: Str, kind: Str, taken: [Text], field: Str = "name") {
  wanted = unicode.name_key(name)
  if taken.first_where(other => unicode.name_key(other) == wanted) is some(same) {
    fail calls.invalid("There's already a {kind} called {same}.", field: field)
  }
}
