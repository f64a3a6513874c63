import calls
import fields
import extra/data_table { DataTable }
import widgets/dialog
import ../../share/atlas { Atlas }
import ../../share/trail { Junction }
import ../../src/junctions
import ./row_buttons { RowButtons }
import ./wording

data Row { id: Text, junction: Junction }

Row is fields.Fields

pub view JunctionTable(atlas: Atlas, may_edit: Bool, on.edit: Text) {
  live rows = atlas.junctions.map((id, junction) => Row { id, junction })
  live table =
    data_table.table(@rows, row => row.id, columns(may_edit), default_sort: "junction.name")

  <DataTable table={@table} label="Junctions" empty="There are no junctions yet.">
    view cell(row, field) {
      match field {
        "junction.height" => "{wording.height(row.junction.height)}"
        "actions" => <Buttons row={row} on.edit={on.edit(row.id)}/>
        else => "{@table.cell_text(row, field)}"
      }
    }
  </DataTable>
}

fn columns(may_edit: Bool) -> List<data_table.Column> {
  var shown: List<data_table.Column> = [
    data_table.column("junction.name", "Junction"),
    data_table.column("junction.height", "Height"),
  ]

  if may_edit { shown.push(data_table.actions_column("Change", width: 96)) }
  shown
}

view Buttons(row: Row, on.edit) {
  live decision = calls.deciding_on(row.junction)

  <RowButtons
    name={row.junction.name}
    on.edit={on.edit()}
    on.remove={
      if await dialog.confirm(
        "Remove {row.junction.name}?",
        accept: "Remove",
        is_destructive: true,
      ) {
        await Server.junctions.remove(row.id, @decision.seen)
      }
    }
  />
}
