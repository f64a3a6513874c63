import ./trail { Junction }

// The whole network, by id.
pub data Atlas { junctions: Map<Text, Junction> = Map() }
