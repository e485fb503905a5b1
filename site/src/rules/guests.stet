// Households, their replies, and how many people those come to.
import json { Json }
import ./edits { merged }

pub table Event | label: Str         | short_label: Str {
  dinner        | "Rehearsal dinner" | "Dinner"
  reception     | "Reception"        | "Reception"
  brunch        | "Brunch"           | "Brunch"
}

pub table Reply | label: Str {
  yes           | "Yes"
  no            | "No"
  unknown       | "Unknown"
}

// The two ways in which the missing replies could turn out.
pub table Outlook | label: Str | meaning: Str {
  low             | "Low"      | "if every unknown says no"
  high            | "High"     | "if every unknown says yes"
}

pub type Name = Text where not it.is_blank(), "can't be blank"
pub type PartySize = Int where 0 <= it <= 999, "must be a whole number from 0 to 999"

// Who a household brings to one event. A party of nobody isn't invited.
pub data Party { adults: PartySize = 0, children: PartySize = 0, reply: Reply = :unknown }

pub data Household {
  key id: Int,
  name: Name,
  group: Text = "",
  rides_shuttle: Bool = false,
  dinner: Party = Party {},
  reception: Party = Party {},
  brunch: Party = Party {},
}

pub Household is Json

pub type Heads = Int where it >= 0
pub data Count { adults: Heads = 0, children: Heads = 0 }

pub fn Count.heads(self) -> Heads { @adults + @children }

pub fn Count.plus(self, other: Count) -> Count {
  Count { adults: @adults + other.adults, children: @children + other.children }
}

pub fn Count.minus(self, part: Count) -> Count {
  require part.is_within(self)

  Count { adults: @adults - part.adults, children: @children - part.children }
}

pub fn Count.is_within(self, other: Count) -> Bool {
  @adults <= other.adults and @children <= other.children
}

pub fn Party.is_invited(self) -> Bool { @adults > 0 or @children > 0 }

pub fn Household.party(self, event: Event) -> edit Party {
  match event {
    :dinner => @dinner
    :reception => @reception
    :brunch => @brunch
  }
}

fn Party.edited(self, seen: Party, typed: Party) -> Party {
  Party {
    adults: merged(@adults, seen.adults, typed.adults),
    children: merged(@children, seen.children, typed.children),
    reply: merged(@reply, seen.reply, typed.reply),
  }
}

pub fn Household.edited(self, seen: Household, typed: Household) -> Household {
  // These fail for a field that's added to Household and forgotten here.
  claim if typed == seen { result == self }
  claim if seen == self and typed.id == @id { result == typed }

  Household {
    id: @id,
    name: merged(@name, seen.name, typed.name),
    group: merged(@group, seen.group, typed.group),
    rides_shuttle: merged(@rides_shuttle, seen.rides_shuttle, typed.rides_shuttle),
    dinner: @dinner.edited(seen.dinner, typed.dinner),
    reception: @reception.edited(seen.reception, typed.reception),
    brunch: @brunch.edited(seen.brunch, typed.brunch),
  }
}

// A guest has a place at each event that they're invited to, whatever they reply.
pub fn Household.places(self) -> Int { @dinner.places() + @reception.places() + @brunch.places() }

fn Party.places(self) -> Int { Int(@adults) + @children }

pub fn Household.owes_reply(self) -> Bool {
  Event.all.any(event => @party(event).is_invited() and @party(event).reply == :unknown)
}

// The people whom a vendor serves.
pub data Crowd { event: Event, riders_only: Bool = false }

table is_expected(reply: Reply, outlook: Outlook) -> Bool {
  :yes     | _     => true
  :unknown | :high => true
  _        | _     => false
}

pub fn Household.count(self, crowd: Crowd, outlook: Outlook) -> Count {
  // Nobody is charged for a guest who said no, and nobody who said yes is left without a seat.
  spec asked = @party(crowd.event)
  claim if asked.reply == :no { result == Count {} }
  claim if asked.reply == :yes and (@rides_shuttle or not crowd.riders_only) {
    result.adults == asked.adults and result.children == asked.children
  }

  party = @party(crowd.event)
  if not is_expected(party.reply, outlook) { return Count {} }
  if crowd.riders_only and not @rides_shuttle { return Count {} }
  Count { adults: party.adults, children: party.children }
}

pub fn head_count(households: [Household], crowd: Crowd, outlook: Outlook) -> Count {
  Count {
    adults: households.sum(household => household.count(crowd, outlook).adults),
    children: households.sum(household => household.count(crowd, outlook).children),
  }
}
