// A row that's clicked or tapped stays under the pointer, whatever else changes on the page.
import test_tabs { BrowserTab, css, open_blank_tab }
import ../helpers { Spot, cell, example_totals, middle, press_at, switch_for, totals }

with test_tabs

fn first_visit(width: Int, height: Int) -> BrowserTab {
  tab = open_blank_tab()
  tab.resize(width, height)
  tab.visit("/")
  tab
}

fn replies(tab: BrowserTab) -> List<Text> {
  [4, 5, 6, 7, 8].flat_map(row => tab.texts(cell(row, "Reception reply")))
}

test "on a tablet's first visit, two presses take The Iyers to unknown, and change nobody else" {
  (tab, is_touch) = (first_visit(each(820, 768, 834), 1180), each(false, true))
  spot = middle(tab, "The Iyers, Reception: Yes")
  for _ in 0..2 { press_at(tab, spot, is_touch: is_touch) }
  expect replies(tab) == ["?", "?", "?", "No", "Yes"] and totals(tab) == example_totals
}

test "in a saved plan on a tablet, three clicks take Cousin Arjun back to unknown" {
  tab = first_visit(820, 1180)
  for _ in 0..2 { tab.click(switch_for(:brunch)) }
  spot = middle(tab, "Cousin Arjun, Reception: Unknown")
  for _ in 0..3 { press_at(tab, spot) }
  expect replies(tab) == ["?", "?", "Yes", "No", "Yes"] and totals(tab) == example_totals
}

// What else is going on. Each is a way for the page to move a row, or to cover it.
type Scene = low_in_window | failing_save | above_selection | under_notices | end_of_page

fn set_scene(tab: BrowserTab, scene: Scene, height: F64) {
  var wanted = height - 50.0
  match scene {
    :low_in_window => {}
    :failing_save => tab.set_storage_full(true)
    :above_selection | :under_notices => {
      // They add little while they say no, so their panel grows when that changes.
      for control in ["The Iyers, Reception: Yes", "Select The Iyers"] { tab.click(control) }
      panel = tab.bounding_box(css(".selection"))
      wanted = if scene == :under_notices { 45.0 } else { panel.y - 20.0 }
    }
    :end_of_page => wanted = 45.0
  }

  tab.scroll_by(css(".tab-bar"), 0.0, middle(tab, cell(6, "Household")).y - wanted)
}

test "at any width, a row that's pressed stays in its place and uncovered, so each press reaches it" {
  set_time_limit(2m)
  (width, height) = each((390, 844), (700, 900), (820, 1180), (1280, 700), (1920, 1200))
  scene = each(Scene.all)
  tab = first_visit(width, height)
  set_scene(tab, scene, F64(height))
  for column in if width < 672 {
    ["Reception reply"][..]
  } else {
    ["Reception reply", "Shuttle"][..]
  } {
    button = css("tr[aria-rowindex='7'] td[data-label='{column}'] button")
    spot = middle(tab, button)
    for _ in 0..3 {
      before = (tab.name_of(button), tab.attribute(button, "aria-pressed"))
      press_at(tab, spot, is_touch: width < 1000)
      expect (tab.name_of(button), tab.attribute(button, "aria-pressed")) != before
      expect (middle(tab, button).y - spot.y).abs() < 1.0
    }
  }
}

test "a count that's typed leaves its row in its place, and a click that ends it lands there" {
  tab = first_visit(820, 1180)
  spot = middle(tab, "The Iyers, Reception: Yes")
  tab.click(cell(6, "Reception adults"))
  tab.press("3")
  if each(false, true) { tab.press("enter") }
  press_at(tab, spot)
  expect replies(tab) == ["?", "?", "No", "No", "Yes"]
  expect tab.texts(cell(6, "Reception adults")) == ["3"]
}

test "a reply that's half hidden isn't scrolled out from under the pointer" {
  (tab, is_touch) = (first_visit(390, 1800), each(false, true))
  tab.scroll_by(css(".data-grid"), 0.0, 130.0)
  row = tab.bounding_box(cell(4, "Reception reply"))
  spot = Spot { ..middle(tab, cell(4, "Reception reply")), y: row.y + row.height - 6.0 }
  for _ in 0..2 { press_at(tab, spot, is_touch: is_touch) }
  expect replies(tab) == ["No", "?", "Yes", "No", "Yes"]
  expect (tab.bounding_box(cell(4, "Reception reply")).y - row.y).abs() < 1.0
}
