// What a walker is shown while the walk that they chose hasn't arrived. The figures were worked
// out by hand from sample.json.
import random
import test_tabs { BrowserTab, css }
import server/scenarios { anonymous, becomes_true, wait }
import ../share/route { Direction, Preference }
import ./guides
import ./helpers/dates { march }
import ./helpers/edits { close, editor_of_sample }
import ./main { play }

with scenarios

fn warning_in(tab: BrowserTab) -> List<Text> { tab.texts(css(".not-arrived p")) }

fn choose_day(tab: BrowserTab, day: Int) {
  tab.type("Walking on", "{march(day)}")
  tab.press("enter")
}

fn dismiss_every_notice(tab: BrowserTab) {
  expect tab.count(css("#notices button")) > 0
  while tab.count(css("#notices button")) > 0 { tab.click(css("#notices button")) }
}

test "with no signal, a guide says which day it's still showing" with test_tabs {
  play(() => {
    close(editor_of_sample(), "abbey-drive", first: 2, last: 2)
    tab = anonymous().open_tab("/routes/falls-stroll")
    tab.set_network(:offline)
    choose_day(tab, 2)
    wait(1s)
    warning: List<Text> = [
      "The full walk for March 2, 2027, the usual way, hasn't arrived.",
      "This is still the full walk for March 1, 2027, the usual way.",
    ]

    expect warning_in(tab) == warning
    wait(1m)
    dismiss_every_notice(tab)
    expect warning_in(tab) == warning and tab.count(css(".not-arrived button")) == 0
    expect tab.texts(css(".totals dd"))[0] == "6.4 km"
    expect tab.texts(css(".stretch strong"))[0] == "Abbey Drive"

    choose_day(tab, 1)
    expect warning_in(tab) == []
    choose_day(tab, 2)
    wait(1s)
    expect warning_in(tab) == warning

    tab.set_network(:ok)
    expect becomes_true(15s, () => tab.is_visible("This route is closed on Tuesday, March 2, 2027"))
    expect warning_in(tab) == []
  })
}

test "with no signal, the list says which day it's still showing" with test_tabs {
  play(() => {
    close(editor_of_sample(), "abbey-drive", first: 2, last: 2)
    tab = anonymous().open_tab("/?up_to=easy")
    tab.set_network(:offline)
    choose_day(tab, 2)
    wait(1s)
    warning: List<Text> = [
      "The routes for March 2, 2027 haven't arrived.",
      "These are still for March 1, 2027.",
    ]
    expect warning_in(tab) == warning
    wait(1m)
    dismiss_every_notice(tab)
    expect warning_in(tab) == warning
    expect tab.texts(css(".standing")) == ["Open", "Detour", "Open"]

    choose_day(tab, 1)
    expect warning_in(tab) == []
    choose_day(tab, 2)
    tab.set_network(:ok)
    expect becomes_true(15s, () => tab.texts(css(".standing"))[2] == "Closed")
    expect warning_in(tab) == []
  })
}

// Presses the button, and expects the warning from one second on until the tenth.
fn press_unanswered(tab: BrowserTab, button: Str, is_offline: Bool, warning: List<Text>) {
  for second in 0..9 {
    // A page asks again after a silence, and each of those replies has to be held too.
    if is_offline {
      tab.set_network(:offline)
    } else {
      tab.set_network(:late_reply(10s), only: "/_calls/guides/guide", optional: second > 0)
    }

    if second == 0 { tab.click(button) }
    wait(1s)
    expect (second, warning_in(tab)) == (second, warning)
  }
}

test "a guide says which direction it's still showing, offline or while a reply is late"
    with test_tabs {
  play(() => {
    _ = editor_of_sample()
    tab = anonymous().open_tab("/routes/tarn-round")
    press_unanswered(tab, "In reverse", each(true, false), [
      "The full walk for March 1, 2027, in reverse, hasn't arrived.",
      "This is still the full walk for March 1, 2027, the usual way.",
    ])

    expect tab.texts(css(".stretch strong"))[0] == "Church Path"
    tab.set_network(:ok)
    expect becomes_true(15s, () => tab.texts(css(".stretch strong"))[0] == "Mill Lane")
    expect warning_in(tab) == []
  })
}

test "a guide says that it's still showing the full walk, offline or while a reply is late"
    with test_tabs {
  play(() => {
    _ = editor_of_sample()
    tab = anonymous().open_tab("/routes/skyline?date=2027-03-08")
    press_unanswered(tab, "Take the shorter way", each(true, false), [
      "The shorter way for March 8, 2027, from Village Green, hasn't arrived.",
      "This is still the full walk for March 8, 2027, from Village Green.",
    ])

    expect tab.texts(css(".totals dd"))[0] == "17.1 km"
    tab.set_network(:ok)
    expect becomes_true(15s, () => tab.texts(css(".totals dd"))[0] == "13.5 km")
    expect warning_in(tab) == []
  })
}

test "a guide that's still showing a closed day doesn't call that a walk" with test_tabs {
  play(() => {
    _ = editor_of_sample()
    tab = anonymous().open_tab("/routes/beech-loop?date=2027-03-03")
    tab.set_network(:offline)
    choose_day(tab, 6)
    wait(1s)
    expect warning_in(tab) == [
      "The full walk for March 6, 2027, the usual way, hasn't arrived.",
      "This is still the guide for March 3, 2027, the usual way.",
    ]
  })
}

test "a guide says that it's still showing the shorter way" with test_tabs {
  play(() => {
    _ = editor_of_sample()
    tab = anonymous().open_tab("/routes/skyline?date=2027-03-08")
    tab.click("Take the shorter way")
    press_unanswered(tab, "Back to the full walk", each(true, false), [
      "The full walk for March 8, 2027, from Village Green, hasn't arrived.",
      "This is still the shorter way for March 8, 2027, from Village Green.",
    ])

    expect tab.texts(css(".totals dd"))[0] == "13.5 km"
  })
}

test "a quick reply doesn't make the warning flash, and more presses don't put it off"
    with test_tabs {
  play(() => {
    _ = editor_of_sample()
    tab = anonymous().open_tab("/routes/tarn-round")
    tab.set_network(:late_reply(500ms), only: "/_calls/guides/guide")
    tab.click("In reverse")
    expect tab.texts(css(".stretch strong"))[0] == "Church Path"
    expect not becomes_true(2s, () => warning_in(tab) != [])

    tab.set_network(:offline)
    for day in [2, 3] {
      choose_day(tab, day)
      wait(500ms)
    }

    expect warning_in(tab) == [
      "The full walk for March 3, 2027, in reverse, hasn't arrived.",
      "This is still the full walk for March 1, 2027, in reverse.",
    ]
  })
}

// ## Whatever the walker presses, and whenever the signal goes

// The Skyline is open on the 7th, has a shorter way on the 8th and 9th, and is closed on the 10th,
// when these tests shut Abbey Drive.
data Choice { day: Int = 8, direction: Direction = :forward, prefer: Preference = :sights }

fn start_of(direction: Direction) -> Str {
  if direction is :forward { "Village Green" } else { "Abbey Halt" }
}

// The choice that a walker would take the screen to be for, having read any warning.
fn understood(tab: BrowserTab, chosen: Choice) -> Choice {
  words = warning_in(tab).last() else return chosen
  Choice {
    day: [7, 8, 9, 10].first_where(day => words.contains("March {day},")) else panic("no day"),
    direction: if words.contains(start_of(:reverse)) { :reverse } else { :forward },
    prefer: if words.contains("the shorter way") { :shorter } else { :sights },
  }
}

// Returns whether there's a signal, which there is one time in three.
fn draw_signal(tab: BrowserTab, edit rng: random.Rng) -> Bool {
  has_signal = rng.below(3) == 0
  tab.set_network(if has_signal { :ok } else { :offline })
  has_signal
}

test "the walk on the screen is the one that was chosen, or the page says which it is"
    with test_tabs {
  set_time_limit(2m)
  var rng = random.new(each(1, 2, 3))
  play(() => {
    close(editor_of_sample(), "abbey-drive", first: 10, last: 10)
    tab = anonymous().open_tab("/routes/skyline?date=2027-03-08")
    var chosen = Choice {}
    for _ in 0..30 {
      has_signal = draw_signal(tab, edit rng)
      match rng.below(3) {
        0 => {
          chosen.day = 7 + rng.below(4)
          choose_day(tab, chosen.day)
        }
        1 => {
          chosen.direction = Direction.all[rng.below(2)]
          tab.click("From {start_of(chosen.direction)}")
        }
        else => if tab.count(css(".shorter-way button")) == 1 {
          chosen.prefer = chosen.prefer.other()
          tab.click(css(".shorter-way button"))
        }
      }

      wait(1s)
      Choice { day, direction, prefer } = understood(tab, chosen)
      right =
        anonymous().send(Server.guides.guide("skyline", direction, march(day), prefer: prefer))
      expect tab.texts(css(".stretch p"))
        == (right.itinerary?.steps else []).map(step => Text(step.directions))
      expect tab.attribute(css(".outlook [aria-pressed=true]"), "aria-label")
          .map(label => label.starts_with("Mar {day}:"))
        == true
      if has_signal { expect warning_in(tab) == [] }
    }
  })
}

test "the list on the screen is for the day that was chosen, or the page says which it is"
    with test_tabs {
  set_time_limit(2m)
  var rng = random.new(1)
  play(() => {
    close(editor_of_sample(), "abbey-drive", first: 10, last: 10)
    tab = anonymous().open_tab("/?date=2027-03-08")
    for _ in 0..20 {
      has_signal = draw_signal(tab, edit rng)
      chosen = Choice { day: 7 + rng.below(4) }
      choose_day(tab, chosen.day)
      wait(1s)
      right = anonymous().send(Server.guides.list(march(understood(tab, chosen).day)))
      expect tab.texts(css(".standing")) == right.cards.map(card => Text(card.standing.label))
      if has_signal { expect warning_in(tab) == [] }
    }
  })
}
