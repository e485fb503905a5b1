import test_tabs { css, open_tab }
import ../helpers { open_wedding, set_term }

with test_tabs

test "each vendor's row has its terms and both of its bills" {
  tab = open_wedding()
  tab.click("Vendors")
  expect tab.texts(css("td[data-label=Charges]")) == [
    "$100 an adult $50 a child",
    "$200 a table seating 4",
    "$300 a bus seating 3",
    "$20 an adult $10 a child",
  ]
  expect tab.texts(css("td[data-label=Minimum]")) == ["–", "–", "–", "$100"]
  expect tab.texts(css("td[data-label=Service]")) == ["10%", "–", "–", "–"]
  expect tab.texts(css("td[data-label='Final count'] small")) == ["tomorrow"]
  expect tab.texts(css("td[data-label=Low]")) == ["$385.00", "$200.00", "$300.00", "$100.00"]
  expect tab.texts(css("td[data-label=High]")) == ["$495.00", "$400.00", "$300.00", "$100.00"]
}

test "each row has its tax rate, and sorting by it brings up those who have none" {
  tab = open_wedding()
  set_term(tab, "Caterer", "Tax", "18.875")
  set_term(tab, "Coach", "Tax", "8")
  expect tab.texts(css("td[data-label=Tax]")) == ["18.875%", "–", "8%", "–"]
  tab.click("Tax")
  expect tab.texts(css("td[data-label=Vendor]")) == ["Florist", "Cafe", "Coach", "Caterer"]

  tab.resize(1280, 800)
  expect not tab.overflows_horizontally(css(".data-table"))
  expect not tab.overflows_horizontally(css("td", text: "18.875%"))
}

test "a chosen vendor's bill is shown line by line" {
  tab = open_tab("/")
  tab.click("Vendors")
  expect tab.texts(css(".bill-low li")) == [
    "20 adults, 3 children $1,790.00",
    "Guaranteed, but not coming $170.00",
    "20% service $392.00",
    "Total $2,352.00",
  ]
  tab.click("Fig & Thyme Catering")
  expect tab.texts(css(".bill-low li")) == [
    "60 adults, 10 children $7,530.00",
    "To reach the $8,000 minimum $470.00",
    "22% service $1,760.00",
    "Total $9,760.00",
  ]
  tab.click("Valley Coaches")
  expect tab.texts(css(".bill-high li"))
    == ["3 buses for 49 $2,550.00", "15% service $382.50", "Total $2,932.50"]
}
