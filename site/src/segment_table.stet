import calls
import fields
import router
import extra/data_table { DataTable, column }
import widgets/dialog
import ../../share/atlas { Atlas }
import ../../share/trail { Segment }
import ../../src/segments
import ./grades { GradeBadge }
import ./row_buttons { RowButtons }
import ./wording

data Row { id: Text, segment: Segment, from: Text, to: Text }

Row is fields.Fields

pub view SegmentTable(atlas: Atlas, may_edit: Bool) {
  live rows = atlas.segments.map((id, segment) => Row {
    id,
    segment,
    from: atlas.junction_name(segment.from),
    to: atlas.junction_name(segment.to),
  })

  live table =
    data_table.table(@rows, row => row.id, columns(may_edit), default_sort: "segment.name")

  <DataTable table={@table} label="Segments" empty="There are no segments yet.">
    view cell(row, field) {
      match field {
        "segment.distance" => "{wording.distance(row.segment.distance)}"
        "segment.climb" => "{wording.height(row.segment.climb)}"
        "segment.descent" => "{wording.height(row.segment.descent)}"
        "segment.grade" => <GradeBadge grade={row.segment.grade}/>
        "actions" => <Buttons row={row}/>
        else => "{@table.cell_text(row, field)}"
      }
    }
  </DataTable>
}

fn columns(may_edit: Bool) -> List<data_table.Column> {
  var shown: List<data_table.Column> = [
    column("segment.name", "Segment"),
    column("from", "From"),
    column("to", "To"),
    column("segment.distance", "Distance"),
    column("segment.climb", "Climb"),
    column("segment.descent", "Descent"),
    column("segment.grade", "Difficulty", filter: true),
  ]

  if may_edit { shown.push(data_table.actions_column("Change", width: 148)) }
  shown
}

view Buttons(row: Row) {
  live decision = calls.deciding_on(row.segment)

  <RowButtons
    name={row.segment.name}
    on.edit={router.push("/network/segments/{row.id}")}
    on.remove={
      if await dialog.confirm(
        "Remove {row.segment.name}?",
        accept: "Remove",
        is_destructive: true,
      ) {
        await Server.segments.remove(row.id, @decision.seen)
      }
    }
  >
    <button
      class="ghost small"
      aria-label="Split {row.segment.name}"
      on.click={router.push("/network/segments/{row.id}/split")}
    >
      "Split"
    </button>
  </RowButtons>
}
