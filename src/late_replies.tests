// What a walker is shown while the walk that they chose hasn't arrived. The figures are the
// ticket's.
import test_tabs { BrowserTab, css }
import server/scenarios { anonymous, becomes_true, wait }
import ../share/closure { Closure }
import ./closures
import ./main { play }
import ./sample { editor_of_sample, march }

with scenarios

fn warning_in(tab: BrowserTab) -> List<Text> { tab.texts(css(".not-arrived p")) }

fn choose_day(tab: BrowserTab, day: Int) {
  tab.type("Walking on", "{march(day)}")
  tab.press("enter")
}

fn close_abbey_drive_tomorrow() {
  editor_of_sample().send(Server.closures.add(Closure {
    segment: "abbey-drive",
    first_day: march(2),
    last_day: march(2),
    reason: "Resurfacing",
  }))
}

fn dismiss_every_notice(tab: BrowserTab) {
  expect tab.count(css("#notices button")) > 0
  while tab.count(css("#notices button")) > 0 { tab.click(css("#notices button")) }
}

test "with no signal, a guide says which day it's still showing" with test_tabs {
  play(() => {
    close_abbey_drive_tomorrow()
    tab = anonymous().open_tab("/routes/falls-stroll")
    tab.set_network(:offline)
    choose_day(tab, 2)
    wait(1s)
    warning: List<Text> = [
      "The full walk for March 2, 2027, the usual way, hasn't arrived.",
      "This is still the full walk for March 1, 2027, the usual way.",
    ]

    expect warning_in(tab) == warning
    wait(1m)
    dismiss_every_notice(tab)
    expect warning_in(tab) == warning and tab.count(css(".not-arrived button")) == 0
    expect tab.texts(css(".totals dd"))[0] == "6.4 km"
    expect tab.texts(css(".stretch strong"))[0] == "Abbey Drive"

    choose_day(tab, 1)
    expect warning_in(tab) == []
    choose_day(tab, 2)
    wait(1s)
    expect warning_in(tab) == warning

    tab.set_network(:ok)
    expect becomes_true(15s, () => tab.is_visible("This route is closed on Tuesday, March 2, 2027"))
    expect warning_in(tab) == []
  })
}

test "with no signal, the list says which day it's still showing" with test_tabs {
  play(() => {
    close_abbey_drive_tomorrow()
    tab = anonymous().open_tab("/?up_to=easy")
    tab.set_network(:offline)
    choose_day(tab, 2)
    wait(1s)
    warning: List<Text> = [
      "The routes for March 2, 2027 haven't arrived.",
      "These are still for March 1, 2027.",
    ]
    expect warning_in(tab) == warning
    wait(1m)
    dismiss_every_notice(tab)
    expect warning_in(tab) == warning
    expect tab.texts(css(".standing")) == ["Open", "Detour", "Open"]

    choose_day(tab, 1)
    expect warning_in(tab) == []
    choose_day(tab, 2)
    tab.set_network(:ok)
    expect becomes_true(15s, () => tab.texts(css(".standing"))[2] == "Closed")
    expect warning_in(tab) == []
  })
}

// Presses the button, and expects the warning from one second on until the tenth.
fn press_unanswered(tab: BrowserTab, button: Str, is_offline: Bool, warning: List<Text>) {
  for second in 0..9 {
    // A page asks again after a silence, and each of those replies has to be held too.
    if is_offline {
      tab.set_network(:offline)
    } else {
      tab.set_network(:late_reply(10s), only: "/_calls/guides/guide", optional: second > 0)
    }

    if second == 0 { tab.click(button) }
    wait(1s)
    expect (second, warning_in(tab)) == (second, warning)
  }
}

test "a guide says which direction it's still showing, offline or while a reply is late"
    with test_tabs {
  play(() => {
    _ = editor_of_sample()
    tab = anonymous().open_tab("/routes/tarn-round")
    press_unanswered(tab, "In reverse", each(true, false), [
      "The full walk for March 1, 2027, in reverse, hasn't arrived.",
      "This is still the full walk for March 1, 2027, the usual way.",
    ])

    expect tab.texts(css(".stretch strong"))[0] == "Church Path"
    tab.set_network(:ok)
    expect becomes_true(15s, () => tab.texts(css(".stretch strong"))[0] == "Mill Lane")
    expect warning_in(tab) == []
  })
}

test "a guide says that it's still showing the full walk, offline or while a reply is late"
    with test_tabs {
  play(() => {
    _ = editor_of_sample()
    tab = anonymous().open_tab("/routes/skyline?date=2027-03-08")
    press_unanswered(tab, "Take the shorter way", each(true, false), [
      "The shorter way for March 8, 2027, from Village Green, hasn't arrived.",
      "This is still the full walk for March 8, 2027, from Village Green.",
    ])

    expect tab.texts(css(".totals dd"))[0] == "17.1 km"
    tab.set_network(:ok)
    expect becomes_true(15s, () => tab.texts(css(".totals dd"))[0] == "13.5 km")
    expect warning_in(tab) == []
  })
}
