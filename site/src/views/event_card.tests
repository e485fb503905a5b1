import test_tabs { css, open_tab }
import ../helpers { open_wedding }

with test_tabs

test "each event has its head count, the next adult's price and its warnings" {
  tab = open_wedding()
  expect tab.texts(css(".heads")) == ["0 yes · 0 unknown", "4 yes · 1 unknown", "2 yes · 0 unknown"]
  expect tab.texts(css(".next-guest strong")) == ["$0.00", "$110.00", "$0.00"]
  expect tab.texts(css(".free"))
    == ["No vendor would charge more.", "Already paid for by the minimum spend."]
  expect tab.texts(css(".event-card .caution"))
    == ["Table 2 is for just one guest.", "One more rider needs another bus."]

  tab.click("Say no")
  expect tab.texts(css(".next-guest strong")) == ["$0.00", "$310.00", "$0.00"]
  expect tab.is_visible("One more guest needs another table.")
  tab.click("Berg, Reception: Yes")
  expect tab.texts(css(".calm")) == ["1 table, with 1 spare seat."]
}

test "the example shows every kind of term at work" {
  tab = open_tab("/")
  expect tab.texts(css(".free, .event-card .caution")) == [
    "Already paid for by the guaranteed count.",
    "One more guest needs another table.",
    "Bus 3 is for just one rider.",
    "Already paid for by the minimum spend.",
  ]
}
