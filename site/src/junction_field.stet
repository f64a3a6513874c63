import editing { Draft }
import ../../share/atlas { Atlas }
import ../../share/trail { JunctionId }
import ./sorting { ids_by_name }

pub view JunctionField(label: Str, atlas: Atlas, edit value: Draft<JunctionId>) {
  <div>
    <label>
      {label}
      <select value={edit @value} required>
        <option value="">"Choose…"</option>
        for id in ids_by_name(atlas.junctions, it => Text(it.name)) {
          <option value={id}>{atlas.junction_name(id)}</option>
        }
      </select>
    </label>
  </div>
}
