// Figures keep their cents, in small type, so that those on the page always add up.
pub view Money(cents: Int) {
  <span class="money">
    "${(cents / 100).with_commas()}" <span class="cents">".{(cents % 100).zero_pad(2)}"</span>
  </span>
}
