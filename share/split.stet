// A segment that's cut in two at a new junction, as an editor enters it.
import ./trail { Directions, Distance, Junction, Name, Rise }

pub data Part { name: Name, directions: Directions, directions_back: Directions }

// The figures are the first part's, which runs from the segment's `from` to the new junction. The
// second part gets what's left, so the two can't disagree with the whole.
pub data Split {
  junction: Junction,
  distance: Distance,
  climb: Rise,
  descent: Rise,
  first: Part,
  second: Part,
}
