import server/scenarios { TestClient }
import ./account { joined, signed_in }
import ./main { play }
import ./network

// Loads the sample, and returns the editor who did. Mill Bridge is then closed until further
// notice, Beech Wood from March 3 to 5, and Eagle Edge from March 8.
pub fn editor_of_sample() -> TestClient {
  editor = signed_in("admin")
  editor.send(Server.sample.load())
  editor
}

pub fn march(day: Int) -> Date { Date.of(2027, 3, day) else panic("no such day") }

test "only an editor can load the sample, and only into an empty network" with scenarios {
  play(() => {
    expect joined("ann").send(Server.sample.load()) fails e and e.kind is :forbidden
    editor = editor_of_sample()
    expect editor.send(Server.network.atlas()).segments.size == 21
    expect editor.send(Server.sample.load()) fails e
      and e.message == "The sample can only be loaded while the network is empty."
  })
}
