import ./trail { Junction, Segment }

// The whole network, by id.
pub data Atlas { junctions: Map<Text, Junction> = Map(), segments: Map<Text, Segment> = Map() }

pub fn Atlas.junction_name(self, id: Str) -> Text {
  @junctions.get(id)?.name else "a junction that has been removed"
}

pub fn Atlas.junction_names(self, ids: [Text]) -> List<Text> { ids.map(id => @junction_name(id)) }

// These two are for an id that was found in this same atlas.
pub fn Atlas.junction(self, id: Str) -> read Junction {
  @junctions.get(id) else panic("a segment's junctions exist")
}

pub fn Atlas.segment(self, id: Str) -> read Segment {
  @segments.get(id) else panic("a leg's segment exists")
}
