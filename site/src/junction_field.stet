import editing { Draft }
import locale
import ../../share/atlas { Atlas }
import ../../share/trail { JunctionId }

pub view JunctionField(label: Str, atlas: Atlas, edit value: Draft<JunctionId>) {
  <div>
    <label>
      {label}
      <select value={edit @value} required>
        <option value="">"Choose…"</option>
        for id in ids_by_name(atlas) { <option value={id}>{atlas.junction_name(id)}</option> }
      </select>
    </label>
  </div>
}

fn ids_by_name(atlas: Atlas) -> List<Text> {
  var ids = atlas.junctions.keys()
  locale.sort_by(edit ids, id => atlas.junction_name(id))
  ids
}
