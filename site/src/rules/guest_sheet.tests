import ./example
import ./helpers { march }

test "a list that's written reads back" {
  var households = example.wedding(march(1)).households.map(it => Household { ..it, id: no_id })
  households.push(Household { id: no_id, name: `=Smith, "Jo"; Al`, group: "+1s" })
  households.push(Household { id: no_id, name: "Tab\tand\nline" })
  expect parse(write(households)) == households
}

test "a short list is for the reception" {
  text = each(
    "Abara, 2, 1\n\nBerg,1",
    "Abara\t2\t1\r\nBerg\t1\t\r\n",
    "Children,Name,Adults\n1,Abara,2\n,Berg,1",
  )
  expect parse(text) == [
    Household { id: no_id, name: "Abara", reception: Party { adults: 2, children: 1 } },
    Household { id: no_id, name: "Berg", reception: Party { adults: 1 } },
  ]
}

test "a name from a spreadsheet may have a comma" {
  expect parse("Berg, Jo\t1").map(it => it.name) == ["Berg, Jo"]
}

test "a mistake is named" {
  expect parse(" \n").is_empty()
  expect parse("Abara,2\nBerg,-1") fails Mistake {
    message: "For Berg, “-1” isn't a number of reception adults.",
  }

  expect parse(",2") fails Mistake { message: "One row has no name." }
  expect parse("Berg,1,1,1") fails Mistake { message: "The row for Berg has too many cells." }
  expect parse("Name,Kidz") fails Mistake { message: "There's no column called “kidz”." }
  expect parse("Name,Kids,Children") fails Mistake { message: "Two columns have the same heading." }
  expect parse("Name,Email\n,al@berg.example") fails Mistake { message: "One row has no name." }
  expect parse("Name,Adults,Adults") fails Mistake { message: "Two columns have the same heading." }
  expect parse("Name,Reply\nBerg,maybe") fails Mistake {
    message: "For Berg, “maybe” isn't yes, no or unknown.",
  }
}

test "no text causes a panic" (text: Text) {
  _ = parse(text) catch _ { return }
}

test "a line that's typed under a spreadsheet's rows doesn't become a household of nobody" {
  expect parse("Abara\t2\nBerg, 1") fails Mistake {
    message: "“Berg, 1” would be a name with no guests. Put commas between the cells of every line, or tabs.",
  }
}

table Gap   | text: Str {
  comma     | ", "
  tab       | "\t"
  semicolon | ";"
  space     | " "
  dash      | " - "
}

test "a list is refused unless all its guests are counted" (
  rows: List<(Gap, PartySize, PartySize)>,
) {
  text = rows
    .map(((gap, adults, children)) => "Al Berg{gap.text}{adults}{gap.text}{children}")
    .join("\n")
  found = parse(text) catch _ {
    for gap in [Gap.comma, Gap.tab, Gap.semicolon] { expect rows.any(row => row.0 != gap) }
    return
  }

  expect found.map(it => it.reception)
    == rows.map(((_, adults, children)) => Party { adults, children })
}

test "a name may stand alone, or have a number if its line has other cells" {
  expect parse("Abara\nJo +1, 2\nClass of 2012, 0").map(it => it.name)
    == ["Abara", "Jo +1", "Class of 2012"]
  expect parse("Name\nClass of 2012\nJo +1").size == 2
}

fn lone_cell(line: Str) -> Text {
  "“{line}” would be a name with no guests. Put commas between the cells of every line, or tabs."
}

test "a number that touches a bracket, a letter or a sign isn't taken for part of a name" {
  line = each("The Okafors (4)", "Bo Ng-3", "Bo x3", "Cy|2|1", "Jo +1")
  expect parse(each("Ann Lee, 2\n", "", "\n") + line) fails Mistake { message: lone_cell(line) }
}

test "a name may have a nickname in quotation marks" {
  name = each(`Robert "Bob" Berg`, `"Nana" Berg`)
  expect parse(name + each("\t2", ", 2"))
    == [Household { id: no_id, name, reception: Party { adults: 2 } }]
  expect parse("\"Berg, 2\nCruz, 1") fails Mistake { .. }
}

table Aside | heading: Str | text: Str {
  address   | "Address"    | "4 Elm St, Flat 2\nLeeds"
  email     | "Email"      | "al@berg.example; jo@berg.example"
  phone     | "Phone"      | "555"
  notes     | "Notes"      | `Said "maybe"`
}

type Casing = title | lower | upper

test "a list reads the same with Kids for children, and with asides in any columns" (
  asides: List<(Aside, u8)>,
  says_kids: Bool,
  casing: Casing,
) {
  households = example.wedding(march(1)).households[..4].map(it => Household { ..it, id: no_id })
  var rows = csv.rows(write(households), ',')
  for (aside, place) in asides {
    for i, edit row in rows {
      row.insert(Int(place) % (row.size + 1), if i == 0 { aside.heading } else { aside.text })
    }
  }

  for edit heading in rows[0] {
    if says_kids {
      heading = heading.replace("children", "kids").replace("Reception kids", "Kids")
    }

    if casing == :lower { heading = heading.lower_ascii() }
    if casing == :upper { heading = heading.upper_ascii() }
  }

  var writer = csv.Writer.for_people(each(',', '\t', ';'))
  for row in rows { writer.write_row(row) }
  expect parse(writer.take_text()) == households
}

test "the commas in addresses don't hide a list's semicolons" {
  text =
    "Name" + ";Address".repeat(6) + ";Kids\nDiaz" + ";\"4 Elm St, Flat 2\nLeeds\"".repeat(6) + ";1"
  expect parse(text) == [Household { id: no_id, name: "Diaz", reception: Party { children: 1 } }]
}

test "a bus that's unknown is refused, and isn't recorded as no" {
  word = each("?", "Unknown", "maybe")
  expect parse("Name,Shuttle\nBerg,{word}") fails Mistake {
    message: "For Berg, “{word}” isn't yes or no.",
  }

  expect parse("Name,Shuttle\nAbara,Y\nBerg,no\nCruz,").map(it => it.rides_shuttle)
    == [true, false, false]
}

test "a digit in a line of one cell refuses the list, whatever is round it and wherever it comes" (
  before: Text,
  after: Text,
  is_last: Bool,
) {
  var line = "Bo" + before + each("0", "4", "９", "٤") + after + "."
  for mark in [",", "\n", "\r", `"`] { line = line.replace(mark, "") }
  others = ["Ann Lee, 2, 1", "Di, 1"]
  rows = if is_last { others.join("\n") + "\n{line}" } else { "{line}\n" + others.join("\n") }
  expect parse("Name, Adults, Kids\n{rows}") fails Mistake { message: lone_cell(line) }
}

test "a list of several lines may have bars between its cells" {
  expect parse("Cy|2|1\nDi|3").map(it => it.reception)
    == [Party { adults: 2, children: 1 }, Party { adults: 3 }]
}
