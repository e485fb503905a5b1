// Small steps in the browser's own API, for the code that measures the page and moves parts of it.
import browser

// The nearest element round an event's target that matches `selector`.
pub fn closest(input: Event, selector: Str) -> Element? {
  input.target?.as<Element>()?.closest(selector)
}

// Sets a property of the root element, or with none, removes it.
pub fn style_page(property: Str, value: Str?) {
  document.document_element.style.set_property(property, value)
}

// A tablet's keyboard or address bar changes only the height, which this doesn't end at.
pub fn wait_for_new_width() {
  width = Window.size().0
  while Window.size().0 == width { await Window.wait_for(["resize"]) }
}
