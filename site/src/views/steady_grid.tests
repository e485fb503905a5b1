// A row that's clicked or tapped stays under the pointer, whatever else changes on the page.
import test_tabs { BrowserTab, css, open_blank_tab, wait }
import ../helpers { cell, example_totals, switch_for, totals }

with test_tabs

fn first_visit(width: Int, height: Int) -> BrowserTab {
  tab = open_blank_tab()
  tab.resize(width, height)
  tab.visit("/")
  tab
}

// A point of the window.
data Spot { x: F64, y: F64 }

fn middle(tab: BrowserTab, target: Str) -> Spot {
  box = tab.bounding_box(target)
  Spot { x: box.x + box.width / 2.0, y: box.y + box.height / 2.0 }
}

// Presses whatever is there, too late to be the second half of a double click.
fn press_at(tab: BrowserTab, spot: Spot, is_touch: Bool = false) {
  wait(700ms)
  page = tab.bounding_box(css("html"))
  if is_touch {
    tab.finger_down(css("html"), spot.x - page.x, spot.y - page.y)
    tab.finger_up()
  } else {
    tab.point_at(css("html"), spot.x - page.x, spot.y - page.y)
    tab.pointer_down()
    tab.pointer_up()
  }
}

fn replies(tab: BrowserTab) -> List<Text> {
  [4, 5, 6, 7, 8].flat_map(row => tab.texts(cell(row, "Reception reply")))
}

test "on a tablet's first visit, two presses take The Iyers to unknown, and change nobody else" {
  (tab, is_touch) = (first_visit(each(820, 768, 834), 1180), each(false, true))
  spot = middle(tab, "The Iyers, Reception: Yes")
  for _ in 0..2 { press_at(tab, spot, is_touch: is_touch) }
  expect replies(tab) == ["?", "?", "?", "No", "Yes"] and totals(tab) == example_totals
}

test "in a saved plan on a tablet, three clicks take Cousin Arjun back to unknown" {
  tab = first_visit(820, 1180)
  for _ in 0..2 { tab.click(switch_for(:brunch)) }
  spot = middle(tab, "Cousin Arjun, Reception: Unknown")
  for _ in 0..3 { press_at(tab, spot) }
  expect replies(tab) == ["?", "?", "Yes", "No", "Yes"] and totals(tab) == example_totals
}
