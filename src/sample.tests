import server/scenarios
import ./account { joined }
import ./helpers/edits { editor_of_sample }
import ./helpers/reads { atlas }
import ./main { play }

test "only an editor can load the sample, and only into an empty network" with scenarios {
  play(() => {
    expect joined("ann").send(Server.sample.load()) fails e and e.kind is :forbidden
    editor = editor_of_sample()
    expect atlas().segments.size == 21
    expect editor.send(Server.sample.load()) fails e
      and e.message == "The sample can only be loaded while the network is empty."
  })
}
