// What's typed in the guest list's cells is recorded as it was given, or refused.
import test_tabs { BrowserTab, css, open_tab, wait }
import ../helpers { cell, example_totals, names, open_wedding, small_totals, totals }

with test_tabs

fn press_all(tab: BrowserTab, keys: [Str]) {
  for key in keys { tab.press(key) }
}

fn is_at(tab: BrowserTab, row: Int, column: Str) -> Bool {
  tab.attribute(cell(row, column), "class")?.contains("is-current") else false
}

// Puts the cursor on a cell by the keys, since a click would change a reply or a bus.
fn go_to(tab: BrowserTab, row: Int, column: Str) {
  tab.click(cell(row, "Household"))
  for heading in tab.texts(css("th .table-sort")) {
    if heading == column { return }
    tab.press("right")
  }

  panic("the grid has no such column")
}

fn news(tab: BrowserTab) -> Text { tab.texts(css(".grid-news")).join("") }

test "Right, after a count that's typed, goes on to the children" {
  tab = open_tab("/")
  tab.click(cell(5, "Reception adults"))
  press_all(tab, ["2", "right", "1", "enter"])
  expect ["adults", "children"].flat_map(part => tab.texts(cell(5, "Reception {part}")))
    == ["2", "1"]
  expect totals(tab) == ["$32,239.00", "$37,895.54"]
}

test "Down, after a reply that's typed, keeps it and goes on to the next household" {
  tab = open_tab("/")
  go_to(tab, 4, "Reception reply")
  press_all(tab, ["y", "down"])
  expect tab.texts(cell(4, "Reception reply")) == ["Yes"] and is_at(tab, 5, "Reception reply")
  expect totals(tab) == ["$32,547.00", "$37,339.12"]
}

test "Up keeps a count, Down refuses one that's too large, and Left stays in an opened name" {
  tab = open_wedding()
  tab.click(cell(3, "Reception adults"))
  press_all(tab, ["3", "up", "2", "enter"])
  expect [2, 3].flat_map(row => tab.texts(cell(row, "Reception adults"))) == ["2", "3"]
  expect totals(tab) == ["$1,295.00", "$1,625.00"]

  tab.click(cell(2, "Reception adults"))
  press_all(tab, ["1", "0", "0", "0", "down"])
  expect news(tab).contains("0 to 999") and is_at(tab, 2, "Reception adults")
  tab.press("escape")
  expect tab.texts(cell(2, "Reception adults")) == ["2"]

  tab.click(cell(2, "Household"))
  press_all(tab, ["F2", "end", "left", "u", "enter"])
  expect tab.texts(cell(2, "Household")) == ["Berug"]
}

fn cursor(tab: BrowserTab) -> Text? { tab.attribute(css("[role=grid]"), "aria-activedescendant") }

fn saved(tab: BrowserTab) -> Text? { tab.stored(:local, "wedding") }

// A cell of each kind, with something that it takes, and any that it refuses.
table Sample | row: Int | column: Str        | good: Str | bad: Str? {
  name       | 1        | "Household"        | "z"       | none
  group      | 3        | "Group"            | "z"       | none
  bus        | 2        | "Shuttle"          | "y"       | "?"
  count      | 2        | "Reception adults" | "7"       | "x"
  answer     | 3        | "Reception reply"  | "n"       | "x"
}

const arrows = ["up", "down", "left", "right"]

test "after typing over any cell, an arrow saves what Enter would, and moves as it always does" {
  set_time_limit(2m)
  sample = each(Sample.all)
  tab = open_wedding()
  before = saved(tab)
  go_to(tab, sample.row, sample.column)
  press_all(tab, [sample.good, "enter"])
  entered = saved(tab)
  expect entered != before
  for arrow in arrows {
    tab.store(:local, "wedding", before)
    go_to(tab, sample.row, sample.column)
    start = cursor(tab)
    tab.press(arrow)
    destination = cursor(tab)

    go_to(tab, sample.row, sample.column)
    if sample.bad is some(mistake) {
      press_all(tab, [mistake, arrow])
      expect saved(tab) == before and cursor(tab) == start and news(tab) != ""
      tab.press("escape")
    }

    press_all(tab, [sample.good, arrow])
    expect saved(tab) == entered and cursor(tab) == destination
    expect tab.is_focused(css("[role=grid]"))
  }
}

test "in a cell that's opened, the arrows move the caret or the choice, even after typing over one" {
  opener = each("enter", "F2", "double click")
  tab = open_wedding()
  go_to(tab, 1, "Reception adults")
  press_all(tab, ["2", "down"])
  if opener == "double click" {
    tab.double_click(cell(2, "Reception adults"))
  } else {
    tab.press(opener)
  }

  press_all(tab, ["end", "left", "2", "right", "3", "enter"])
  expect tab.texts(cell(2, "Reception adults")) == ["213"]
  go_to(tab, 2, "Reception reply")
  press_all(tab, ["enter", "down", "enter"])
  expect tab.texts(cell(2, "Reception reply")) == ["No"]
}

fn spell(tab: BrowserTab, word: Str, pause: Duration = 0s) {
  for letter in word.chars {
    tab.press(if letter == ' ' { "space" } else { "{letter}" })
    wait(pause)
  }

  tab.press("enter")
}

test "Unknown can be typed as a reply, at any speed, and unsure can't" {
  set_time_limit(2m)
  pause = each(0s, 400ms)
  tab = open_tab("/")
  for word in ["Unknown", "unknown", "u", "?"] {
    go_to(tab, 6, "Reception reply")
    spell(tab, word, pause)
    expect tab.texts(cell(6, "Reception reply")) == ["?"] and totals(tab) == example_totals
    tab.click("Undo")
  }

  for word in ["unsure", "not sure"] {
    go_to(tab, 6, "Reception reply")
    spell(tab, word, pause)
    expect news(tab) == "Reception reply: This isn't one of the choices."
    tab.press("escape")
    expect tab.texts(cell(6, "Reception reply")) == ["Yes"] and totals(tab) == example_totals
  }
}

type Way = typed_over | opened | pasted

// Each word that has a meaning follows one that has another, so ignoring it would show.
const meanings: List<(Text, Text?)> = [
  ("N", "No"),
  ("yes", "Yes"),
  ("?", "?"),
  ("nO", "No"),
  ("UNKNOWN", "?"),
  ("y", "Yes"),
  ("U", "?"),
  ("ye", none),
  ("nope", none),
  ("y n", none),
  ("un", none),
  ("maybe", none),
  ("1", none),
]

test "however a word is given to a reply or a bus, it's recorded as what it means, or refused" {
  set_time_limit(3m)
  (way, is_bus) = (each(Way.all), each(false, true))
  tab = open_wedding()
  go_to(tab, 1, if is_bus { "Shuttle" } else { "Reception reply" })
  for (word, meaning) in meanings {
    before = saved(tab)
    if way == :opened { tab.press("enter") }
    if way == :pasted { tab.paste(css("[role=grid]"), word) } else { spell(tab, word) }
    if meaning is none or (is_bus and meaning == "?") {
      expect saved(tab) == before and news(tab).contains("This isn't one of the choices.")
      tab.press("escape")
    } else if is_bus {
      expect tab.attribute("Shuttle for Abara", "aria-pressed") == "{meaning == "Yes"}"
    } else {
      expect tab.texts(cell(1, "Reception reply")).first() == meaning
    }

    tab.press("up")
  }
}

test "in a reply that's opened, the arrows go on from a choice that's been typed" {
  tab = open_wedding()
  go_to(tab, 3, "Reception reply")
  press_all(tab, ["F2", "y", "down", "enter"])
  expect tab.texts(cell(3, "Reception reply")) == ["No"]
}

test "a reply that's typed is kept or refused when another cell is clicked" {
  tab = open_wedding()
  for key in ["n", "x"] {
    go_to(tab, 3, "Reception reply")
    tab.press(key)
    tab.click(cell(1, "Household"))
    expect tab.texts(cell(3, "Reception reply")) == ["No"]
  }

  expect news(tab) == "“x” wasn't kept."
}

test "a refusal is in sight when the grid runs on below the window" {
  tab = open_tab("/")
  tab.resize(820, 1180)
  go_to(tab, 6, "Reception reply")
  spell(tab, "x")
  message = tab.bounding_box(css(".grid-news"))
  expect message.height > 0.0 and message.y + message.height <= 1180.0
}

test "Escape drops a reply that's typed, Tab keeps it, and one that's rubbed out is unknown" {
  tab = open_wedding()
  go_to(tab, 1, "Reception reply")
  press_all(tab, ["n", "o", "escape"])
  expect tab.texts(cell(1, "Reception reply")) == ["Yes"] and totals(tab) == small_totals

  press_all(tab, ["n", "tab", "6", "enter"])
  expect ["Reception reply", "Brunch adults"].flat_map(it => tab.texts(cell(1, it))) == ["No", "6"]
  expect totals(tab) == ["$430.00", "$540.00"]

  go_to(tab, 2, "Reception reply")
  press_all(tab, ["n", "backspace", "enter"])
  expect tab.texts(cell(2, "Reception reply")) == ["?"] and totals(tab) == ["$120.00", "$540.00"]
}

test "a reply's cell takes u for unknown, though a pasted list doesn't" {
  tab = open_wedding()
  tab.click("Paste a list")
  tab.type("List", "Name,Adults,Reply\nDiaz,2,u")
  tab.click("Add them")
  expect tab.is_visible("For Diaz, “u” isn't yes, no or unknown.") and totals(tab) == small_totals

  tab.type("List", "Name,Adults,Reply\nDiaz,2,Y")
  tab.click("Add them")
  expect names(tab).last() == "Diaz" and totals(tab) == ["$1,405.00", "$1,515.00"]

  go_to(tab, 4, "Reception reply")
  spell(tab, "u")
  expect totals(tab) == ["$985.00", "$1,515.00"]
}
