// Splits of the sample's segments, by a call or on the form.
import calls { Seen }
import test_tabs { BrowserTab }
import server/scenarios { TestClient }
import ../../share/split { Part, Split }
import ../../share/trail { Junction, Name }
import ../splits
import ./reads { atlas }

pub fn part(name: Name) -> Part {
  Part { name, directions: "On by {name}.", directions_back: "Back by {name}." }
}

// This fits Peat Track.
pub fn at_the_cairn() -> Split {
  Split {
    junction: Junction { name: "The Cairn", height: 520 },
    distance: 800,
    climb: 40,
    descent: 0,
    first: part("Peat Track"),
    second: part("Cairn Path"),
  }
}

// This fits any segment that's over 300 m long.
pub fn into(first: Name, second: Name) -> Split {
  Split {
    junction: Junction { name: "End of {first}", height: 200 },
    distance: 300,
    climb: 0,
    descent: 0,
    first: part(first),
    second: part(second),
  }
}

pub fn split_by(editor: TestClient, id: Str, split: Split) {
  editor.send(Server.splits.save(id, Seen.of(atlas().segment(id)), split))
}

// Peat Track's form, with the names and figures of `at_the_cairn`.
pub fn filled_in_split(editor: TestClient, junction: Str = "The Cairn") -> BrowserTab {
  tab = editor.open_tab("/network")
  tab.click("Split Peat Track")
  tab.type("Junction's name", junction)
  tab.type("Height in meters", "520")
  tab.type("Distance in meters", "800")
  tab.type("Climb in meters", "40")
  tab.type("Descent in meters", "0")
  tab.type("Second part's name", "Cairn Path")
  tab
}
