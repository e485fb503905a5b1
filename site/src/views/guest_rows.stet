// A household as a row of the grid, where an empty cell stands for nobody, or for no reply.
import fields
import extra/data_table { Column, FilterOption, column }
import ../rules/answers { Answer }
import ../rules/decimals { Hundredths }
import ../rules/guests { Event, Household, Name, Party, PartySize, Reply }

pub type Progress = waiting | replied

// The grid wouldn't take y or n for a Bool.
pub type Riding = no | yes

pub data PartyCells { adults: PartySize? = none, children: PartySize? = none, reply: Reply? = none }

pub data Row {
  id: Int,
  name: Name,
  group: Text,
  rides_shuttle: Riding?,
  dinner: PartyCells,
  reception: PartyCells,
  brunch: PartyCells,
  progress: Progress,
  // This is in dollars, since the grid copies it to the clipboard as it is.
  adds: Hundredths,
}

pub Row is fields.Fields

pub fn PartyCells.new(party: Party) -> PartyCells {
  PartyCells {
    adults: if party.adults > 0 { party.adults } else { none },
    children: if party.children > 0 { party.children } else { none },
    reply: if party == Party {} { none } else { party.reply },
  }
}

pub fn PartyCells.party(self) -> Party {
  Party { adults: @adults else 0, children: @children else 0, reply: @reply else :unknown }
}

pub fn Row.new(household: Household, added_cents: Int) -> Row {
  Row {
    id: household.id,
    name: household.name,
    group: household.group,
    rides_shuttle: if household.rides_shuttle { :yes } else { :no },
    dinner: PartyCells(household.dinner),
    reception: PartyCells(household.reception),
    brunch: PartyCells(household.brunch),
    progress: if household.owes_reply() { :waiting } else { :replied },
    adds: Hundredths.units(added_cents),
  }
}

pub fn Row.household(self) -> Household {
  Household {
    id: @id,
    name: @name,
    group: @group.trim(),
    rides_shuttle: @rides_shuttle == :yes,
    dinner: @dinner.party(),
    reception: @reception.party(),
    brunch: @brunch.party(),
  }
}

const reply_options = options_for(answers.for_reply)
const shuttle_options = options_for(answers.for_shuttle)

// A cell reads an option by its label. The value names a case of Reply, or of Riding.
fn options_for(allowed: [Answer]) -> List<FilterOption> {
  allowed.map(answer => FilterOption { value: answer.meaning.name, label: answer.word })
}

// guest_grid.css finds the events' headers by their positions here.
pub fn columns() -> List<Column> {
  var all: List<Column> = [
    column("name", "Household", cell_class: "household"),
    column("group", "Group", filter: true, width: 92),
    column("rides_shuttle", "Shuttle", options: shuttle_options, width: 64, searchable: false),
  ]
  for event in Event.all { all.append(columns_for(event)) }
  all.push(column("adds", "Adds", width: 128, searchable: false))
  all.push(column("progress", "Replies", filter: true, hidden: true, searchable: false))
  all
}

// The columns that fit a phone. The rest are hidden and not dropped, for the search and filters.
pub fn columns_at(event: Event) -> List<Column> {
  columns().map(it => match it.field {
    "name" | "adds" => it
    else => Column { ..it, hidden: it.field != "{event.name}.reply" }
  })
}

fn columns_for(event: Event) -> List<Column> {
  [
    column("{event.name}.adults", "{event.short_label} adults", width: 54, searchable: false),
    column("{event.name}.children", "{event.short_label} children", width: 48, searchable: false),
    column(
      "{event.name}.reply",
      "{event.short_label} reply",
      options: reply_options,
      width: 62,
      searchable: false,
    ),
  ]
}

test "a household comes back from its row unchanged" (household: Household) {
  expect Row(household, 0).household() == Household { ..household, group: household.group.trim() }
}
