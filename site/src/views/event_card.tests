import test_tabs { css, open_tab }
import ../helpers { open_wedding, switch_for, totals }
import ../rules/guests { Event }

with test_tabs

test "each event has its head count, the next adult's price and its warnings" {
  tab = open_wedding()
  expect tab.texts(css(".heads")) == ["0 yes · 0 unknown", "4 yes · 1 unknown", "2 yes · 0 unknown"]
  expect tab.texts(css(".next-guest strong")) == ["$0.00", "$110.00", "$0.00"]
  expect tab.texts(css(".free"))
    == ["No vendor would charge more.", "Already paid for by the minimum spend."]
  expect tab.texts(css(".event-card .caution"))
    == ["Table 2 is for just one guest.", "One more rider needs another bus."]

  tab.click("Say no")
  expect tab.texts(css(".next-guest strong")) == ["$0.00", "$310.00", "$0.00"]
  expect tab.is_visible("One more guest needs another table.")
  tab.click("Berg, Reception: Yes")
  expect tab.texts(css(".calm")) == ["1 table, with 1 spare seat."]
}

test "the example shows every kind of term at work" {
  tab = open_tab("/")
  expect tab.texts(css(".free, .event-card .caution")) == [
    "Already paid for by the guaranteed count.",
    "One more guest needs another table.",
    "Bus 3 is for just one rider.",
    "Already paid for by the minimum spend.",
  ]
}

test "with no riders, the card warns that the first needs a bus" {
  tab = open_wedding()
  tab.click("Shuttle for Abara")
  expect totals(tab) == ["$685.00", "$995.00"]
  expect tab.texts(css(".event-card .caution:not(.calm)"))
    == ["Table 2 is for just one guest.", "The first rider needs a bus."]
  for control in ["Select all rows shown", "Remove from the list"] { tab.click(control) }
  expect tab.texts(css(".event-card .caution:not(.calm)"))
    == ["The first guest needs a table.", "The first rider needs a bus."]
}

test "a called-off event's card says so, in place of its counts, its price and its warnings" {
  tab = open_wedding()
  before = tab.texts(css(".event-card"))
  tab.click(switch_for(:reception))
  expect tab.texts(css(".event-card"))
    == [before[0], "Reception Called off The reception is called off.", before[2]]
  expect Event.all.map(event => tab.is_checked(switch_for(event))) == [false, true, false]
  tab.click(switch_for(:reception))
  expect tab.texts(css(".event-card")) == before
}

test "it says what its guarantees and deposits still cost" {
  tab = open_tab("/")
  for event in Event.all { tab.click(switch_for(event)) }
  expect tab.texts(css(".free"))
    == ["Guarantees and deposits still cost $2,352.", "Guarantees and deposits still cost $2,850."]
  expect totals(tab) == ["$5,202.00", "$5,202.00"]
}

test "a phone can reach each switch" {
  tab = open_tab("/")
  tab.resize(390, 800)
  for event in Event.all {
    tab.click(switch_for(event))
    box = tab.bounding_box(switch_for(event))
    expect tab.is_checked(switch_for(event)) and box.x >= 0.0 and box.x + box.width <= 390.0
    expect not tab.overflows_horizontally(css("html"))
  }
}

test "the Guests tab fits a laptop, whichever events are called off" {
  tab = open_tab("/")
  tab.resize(1280, 800)

  // This goes through all eight choices, and ends with every event on.
  for at in [2, 0, 2, 1, 2, 0, 2, 1] {
    tab.click(switch_for(Event.all[at]))
    page = tab.bounding_box(css("main"))
    expect page.y + page.height <= 800.0 and not tab.overflows_horizontally(css("html"))
  }
}
