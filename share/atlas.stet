import ./trail { Junction, Segment }

// The whole network, by id.
pub data Atlas { junctions: Map<Text, Junction> = Map(), segments: Map<Text, Segment> = Map() }

pub fn Atlas.junction_name(self, id: Str) -> Text {
  @junctions.get(id)?.name else "a junction that has been removed"
}
