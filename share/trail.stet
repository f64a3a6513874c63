// What an editor enters about the ground. Anyone may read all of it.
import json { Json }

// A form shows the message that follows each `where`.
pub type Name = Text
  where not it.is_blank() and it.char_count() <= 80, "Enter a name of up to 80 characters."

// In meters above sea level.
pub type Height = Int where -500 <= it <= 9_000, "Enter whole meters, from -500 to 9,000."

// The club's map is a sketch, on which an editor puts each junction by eye. It has no scale.
pub const map_width = 1_000
pub const map_height = 640

pub type MapX = Int where 0 <= it <= map_width, "Choose a spot on the map."
pub type MapY = Int where 0 <= it <= map_height, "Choose a spot on the map."

pub data Junction { name: Name, height: Height, x: MapX = 500, y: MapY = 320 }

pub Junction is Json

pub table Grade | label: Str {
  easy          | "Easy"
  moderate      | "Moderate"
  hard          | "Hard"
  severe        | "Severe"
}

pub fn Grade.is_within(self, limit: Grade) -> Bool { Int(self) <= Int(limit) }

// Both are in meters.
pub type Distance = Int where 1 <= it <= 100_000, "Enter whole meters, from 1 to 100,000."
pub type Rise = Int where 0 <= it <= 9_000, "Enter whole meters, from 0 to 9,000."

pub type Directions = Text
  where not it.is_blank() and it.char_count() <= 2_000,
    "Give directions, in up to 2,000 characters."

pub type JunctionId = Text where not it.is_empty(), "Choose a junction."

// A segment that both climbs and descends does so in one of these ways, which is the same from
// either end. Only the height chart uses it.
pub type Shape = over_a_top | through_a_dip

// The climb, the descent and `directions` are for walking from `from` to `to`. The way back has
// only directions of its own, so the figures for the two ways can't disagree.
pub data Segment {
  name: Name,
  from: JunctionId,
  to: JunctionId,
  distance: Distance,
  climb: Rise,
  descent: Rise,
  shape: Shape = :over_a_top,
  grade: Grade = :easy,
  directions: Directions,
  directions_back: Directions,
} where from != to, "A segment has to join two different junctions."

pub Segment is Json
