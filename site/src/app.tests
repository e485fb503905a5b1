import test_tabs { css, open_tab }
import ./helpers { example_totals, totals }

with test_tabs

test "a first visit shows the example's totals" {
  tab = open_tab("/")
  expect totals(tab) == example_totals
  expect tab.is_visible("Could go $1,339.12 over the $36,000 budget.")
}

test "every tab fits a phone" {
  tab = open_tab("/")
  tab.resize(390, 800)
  for control in ["Select Nani Rao", "Vendors", "Payments", "One more guest"] {
    tab.click(control)
    expect not tab.overflows_horizontally(css("html"))
  }
}

test "the whole grid fits a small laptop, and stays put when it's first clicked" {
  tab = open_tab("/")
  tab.resize(1280, 720)
  expect not tab.overflows_horizontally(css(".data-grid"))
  before = tab.bounding_box(css("h1"))
  tab.click("The Mehtas, Reception: Unknown")
  expect tab.bounding_box(css("h1")) == before
}

test "random use doesn't break the page" {
  set_time_limit(3m)
  open_tab("/").run_random_steps(80)
}
