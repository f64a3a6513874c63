// What an editor enters about the ground. Anyone may read all of it.
import json { Json }

// A form shows the message that follows each `where`.
pub type Name = Text
  where not it.is_blank() and it.char_count() <= 80, "Enter a name of up to 80 characters."

// In meters above sea level.
pub type Height = Int where -500 <= it <= 9_000, "Enter whole meters, from -500 to 9,000."

// The club's map is a sketch, on which an editor puts each junction by eye. It has no scale.
pub const map_width = 1_000
pub const map_height = 640

pub type MapX = Int where 0 <= it <= map_width, "Choose a spot on the map."
pub type MapY = Int where 0 <= it <= map_height, "Choose a spot on the map."

pub data Junction { name: Name, height: Height, x: MapX = 500, y: MapY = 320 }

pub Junction is Json
