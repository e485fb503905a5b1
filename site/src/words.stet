// How the page words its numbers.

// Whole dollars are written without their cents.
pub fn dollars(cents: Int) -> Text {
  require cents >= 0

  whole = "${(cents / 100).with_commas()}"
  if cents % 100 == 0 { whole } else { "{whole}.{(cents % 100).zero_pad(2)}" }
}

expect [0, 5, 1234_00, 1234_50].map(dollars) == ["$0", "$0.05", "$1,234", "$1,234.50"]
