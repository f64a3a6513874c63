import locale

// In the reader's alphabetical order, for a select's options.
pub fn ids_by_name<T>(rows: Map<Text, T>, name_of: fn(T) -> Text) -> List<Text> {
  var named = rows.map((id, row) => (Text(id), name_of(row)))
  locale.sort_by(edit named, it => it.1)
  named.map(it => Text(it.0))
}
