import test_tabs { BrowserTab, css, role }
import ../helpers { cell, open_wedding, set_term, totals, type_payment }

with test_tabs

type Form = household | per_head_vendor | per_table_vendor | details

table way_to(form: Form) -> List<Text> {
  :household        => ["Add household"]
  :per_head_vendor  => ["Vendors", "Edit terms"]
  :per_table_vendor => ["Vendors", role(:button, "Florist"), "Edit terms"]
  :details          => ["Plan", "Name, date and budget…"]
}

table numbers_in(form: Form) -> List<Text> {
  :household        => ["Reception adults"]
  :per_head_vendor  => ["Price per adult", "Price per child", "Minimum spend", "Service charge", "Tax"]
  :per_table_vendor => ["Seats per table"]
  :details          => ["Budget"]
}

fn begin(tab: BrowserTab, form: Form, name: Str) {
  for control in way_to(form) { tab.click(control) }
  tab.type(if form == :details { "Couple" } else { "Name" }, name)
}

test "whatever is typed for a number, a form only closes if it has been saved" {
  set_time_limit(3m)
  form = each(Form.all)
  tab = open_wedding()
  for i, field in numbers_in(form) {
    for j, text in ["", " ", "0", "x", "$"] {
      name = "Q{i}{j}"
      begin(tab, form, name)
      tab.type(field, text)
      tab.click("Save")
      is_saved = tab.stored(:local, "wedding")?.contains(name) == true
      expect is_saved == (tab.count(css("dialog")) == 0)
      if not is_saved { tab.click("Cancel") }
    }
  }
}

test "a reload asks first just when a form or a cell has typing that isn't saved" {
  set_time_limit(2m)
  tab = open_wedding()
  tab.click("Paste a list")
  tab.reload()
  for ending in ["Save", "Cancel"] {
    begin(tab, :household, "Diaz")
    tab.click(ending)
    tab.reload()
  }

  expect tab.browser_messages() == []

  for form in Form.all {
    begin(tab, form, "Q")
    tab.reload()
  }

  tab.click(cell(3, "Reception adults"))
  tab.press("3")
  tab.reload()
  expect tab.browser_messages().count(message => message == "Leave site?") == Form.all.size + 1
}

test "a price can be 0 but a payment can't, and tax can have three decimals but service can't" {
  set_time_limit(2m)
  tab = open_wedding()
  set_term(tab, "Coach", "Price per bus", "0")
  expect totals(tab) == ["$685.00", "$995.00"]
  type_payment(tab, "Coach", "0", 1)
  tab.click("Save")
  expect tab.is_visible("New payment")
  tab.click("Cancel")

  set_term(tab, "Florist", "Service charge", "12.345")
  expect tab.is_visible("Vendor's terms") and totals(tab) == ["$685.00", "$995.00"]
  tab.type("Service charge", "0")
  tab.type("Tax", "12.345")
  tab.click("Save")
  expect tab.count(css("dialog")) == 0 and totals(tab) == ["$709.69", "$1,044.38"]
}
