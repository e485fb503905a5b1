import test_tabs { css, open_tab }
import ../helpers { open_wedding, totals }

with test_tabs

test "each event has its head count, the next adult's price and its warnings" {
  tab = open_wedding()
  expect tab.texts(css(".heads")) == ["0 yes · 0 unknown", "4 yes · 1 unknown", "2 yes · 0 unknown"]
  expect tab.texts(css(".next-guest strong")) == ["$0.00", "$110.00", "$0.00"]
  expect tab.texts(css(".free"))
    == ["No vendor would charge more.", "Already paid for by the minimum spend."]
  expect tab.texts(css(".event-card .caution"))
    == ["Table 2 is for just one guest.", "One more rider needs another bus."]

  tab.click("Say no")
  expect tab.texts(css(".next-guest strong")) == ["$0.00", "$310.00", "$0.00"]
  expect tab.is_visible("One more guest needs another table.")
  tab.click("Berg, Reception: Yes")
  expect tab.texts(css(".calm")) == ["1 table, with 1 spare seat."]
}

test "the example shows every kind of term at work" {
  tab = open_tab("/")
  expect tab.texts(css(".free, .event-card .caution")) == [
    "Already paid for by the guaranteed count.",
    "One more guest needs another table.",
    "Bus 3 is for just one rider.",
    "Already paid for by the minimum spend.",
  ]
}

test "with no riders, the card warns that the first needs a bus" {
  tab = open_wedding()
  tab.click("Shuttle for Abara")
  expect totals(tab) == ["$685.00", "$995.00"]
  expect tab.texts(css(".event-card .caution:not(.calm)"))
    == ["Table 2 is for just one guest.", "The first rider needs a bus."]
  for control in ["Select all rows shown", "Remove from the list"] { tab.click(control) }
  expect tab.texts(css(".event-card .caution:not(.calm)"))
    == ["The first guest needs a table.", "The first rider needs a bus."]
}
