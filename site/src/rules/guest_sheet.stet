// The guest list as a spreadsheet's text.
import csv
import unicode
import ./answers
import ./guests { Event, Household, Name, Party, PartySize, Reply }
import ./plan { no_id }

pub data Mistake { message: Text }

// One row's cells, by their headings in lower case.
type Cells = Map<Text, Text>

// The columns of a list that has no headings.
const short_form: List<Text> = ["household", "reception adults", "reception children"]

// Columns that a list may have, and that are never read.
const skipped: List<Text> = ["address", "email", "phone", "notes"]

fn headings() -> List<Text> {
  var all: List<Text> = ["Household", "Group", "Shuttle"]
  for event in Event.all {
    for part in ["adults", "children", "reply"] { all.push("{event.short_label} {part}") }
  }

  all
}

pub fn write(households: [Household]) -> Text {
  var writer = csv.Writer.for_people(',')
  writer.write_row(headings())
  for household in households {
    var row: List<Text> = [
      household.name,
      household.group,
      if household.rides_shuttle { "Yes" } else { "No" },
    ]
    for event in Event.all {
      party = household.party(event)
      row.append(["{party.adults}", "{party.children}", party.reply.label])
    }

    writer.write_row(row)
  }

  writer.take_text()
}

// One mistake refuses the whole list, so that nobody is left off it unnoticed.
pub fn parse(text: Str) -> List<Household> {
  separator = separator_in(text)
  strict = csv.repair(text, separator, csv.Leniency { quotes: :allow_stray })
  var rows = csv.rows(strict, separator) catch e {
    fail Mistake { message: "Check the quotation marks on line {e.line}." }
  }

  rows.retain(row => row.any(cell => not cell.is_blank()))
  first = (rows.first() else return []).map(cell => heading_for(cell))
  if not first.has("household") { return rows.map(row => read_household(short_form, row)) }

  known = headings().map(heading => heading.lower_ascii())
  used = first.filter(heading => not skipped.has(heading))
  if used.first_where(heading => not known.has(heading)) is some(heading) {
    fail Mistake { message: "There's no column called “{heading}”." }
  }

  if Set.of(used).size < used.size {
    fail Mistake { message: "Two columns have the same heading." }
  }

  rows[1..].map(row => read_household(first, row))
}

// A line of headings decides, since the commas in addresses and notes would mislead a guess.
fn separator_in(text: Str) -> csv.Separator {
  first_line = text.cut('\n').0
  if first_line.has('\t') { return '\t' }
  guess = csv.guess_separator(first_line)
  unquoted = first_line.replace(`"`, "")
  cells = unquoted.split(guess).list()
  has_headings = cells.size > 1 and cells.any(cell => heading_for(cell) == "household")
  if has_headings { return guess }

  // One line isn't enough to show that its bars are between cells.
  separator = csv.guess_separator(text)
  if separator == '|' and text.trim().lines().size == 1 { ',' } else { separator }
}

fn heading_for(cell: Str) -> Text {
  heading = cell.trim().lower_ascii()
  match heading {
    "name" => "household"
    "adults" | "children" | "reply" => "reception {heading}"
    "kids" => "reception children"
    "dinner kids" | "reception kids" | "brunch kids" => heading.replace("kids", "children")
    else => heading
  }
}

fn read_household(columns: [Text], row: [Text]) -> Household {
  // A line that has a digit and didn't split was separated in some other way than the rest.
  if columns.size > 1 and row is [line] and has_digit(line) {
    fail Mistake {
      message: "“{line}” would be a name with no guests. Put commas between the cells of every line, or tabs.",
    }
  }

  var cells = Cells()
  for i, cell in row {
    if cell.is_blank() { continue }
    heading = columns.get(i)
      else fail Mistake { message: "The row for {row[0]} has too many cells." }
    cells[heading] = csv.unescape_formula(cell.trim())
  }

  name = Name.of(cells.get("household") else "")
    else fail Mistake { message: "One row has no name." }
  Household {
    id: no_id,
    name,
    group: cells.get("group") else "",
    rides_shuttle: read_shuttle(cells, name),
    dinner: read_party(cells, :dinner, name),
    reception: read_party(cells, :reception, name),
    brunch: read_party(cells, :brunch, name),
  }
}

fn has_digit(line: Str) -> Bool {
  for letter in line.chars {
    if unicode.is_digit(letter) { return true }
  }

  false
}

fn read_party(cells: Cells, event: Event, name: Str) -> Party {
  Party {
    adults: read_size(cells, "{event.name} adults", name),
    children: read_size(cells, "{event.name} children", name),
    reply: read_reply(cells, "{event.name} reply", name),
  }
}

fn read_size(cells: Cells, heading: Str, name: Str) -> PartySize {
  cell = cells.get(heading) else return 0
  if cell.to_int() is some(number) and PartySize.of(number) is some(size) { return size }
  fail Mistake { message: "For {name}, “{cell}” isn't a number of {heading}." }
}

fn read_reply(cells: Cells, heading: Str, name: Str) -> Reply {
  cell = cells.get(heading) else return :unknown
  answers.read_in_list(cell, answers.for_reply)
    else fail Mistake { message: "For {name}, “{cell}” isn't yes, no or unknown." }
}

fn read_shuttle(cells: Cells, name: Str) -> Bool {
  cell = cells.get("shuttle") else return false
  meaning = answers.read_in_list(cell, answers.for_shuttle)
    else fail Mistake { message: "For {name}, “{cell}” isn't yes or no." }
  meaning == :yes
}
