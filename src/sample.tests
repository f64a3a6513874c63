import test_tabs { css, open_tab }
import server/scenarios
import ./account { joined, sign_in_by_form }
import ./helpers/edits { editor_of_sample }
import ./helpers/reads { atlas }
import ./main { play }

test "only an editor can load the sample, and only into an empty network" with scenarios {
  play(() => {
    expect joined("ann").send(Server.sample.load()) fails e and e.kind is :forbidden
    editor = editor_of_sample()
    expect atlas().segments.size == 21
    expect editor.send(Server.sample.load()) fails e
      and e.message == "The sample can only be loaded while the network is empty."
  })
}

test "the example in README.md works as it's shown" with scenarios, test_tabs {
  play(() => {
    tab = open_tab("/")
    tab.click("Members' sign-in")
    sign_in_by_form(tab, "admin", "a-password")
    tab.click("Load a sample dale")
    expect tab.count(css(".route-card")) == 6
    tab.click("Riverside Way")
    expect tab.is_visible(
      "From Old Mill, take Weir Path and Willow Bank to rejoin the route at Alder Meadow. That adds 750 m."
    )
    expect tab.texts(css(".totals dd"))[..3] == ["6.75 km", "70 m", "40 m"]
    tab.click("From Abbey Halt")
    expect tab.texts(css(".totals dd"))[..3] == ["6.75 km", "40 m", "70 m"]
  })
}
