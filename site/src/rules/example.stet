// The wedding that a first visit shows. Its numbers are chosen so that every kind of term is at
// work: full tables, a bus for one guest, a locked count and a minimum that isn't met.
import time { Date }
import ./guests { Household, Party, PartySize }
import ./payments { Payment }
import ./plan { Details, Plan, no_id }
import ./vendors { Step, Vendor }

pub fn wedding(today: Date) -> Plan {
  var example = Plan(today)
  example.details = Details { title: "Maya & Theo", date: days_from(today, 20), budget: 36_000_00 }
  for household in households() {
    example.add_household(household) catch _ { panic("the example is small") }
  }

  for i, vendor in hired(today) {
    example.put_vendor(vendor)
    for payment in vendor.payments {
      example.add_payment(example.vendors[i].id, payment) catch _ { panic("the example is small") }
    }
  }

  example
}

fn days_from(today: Date, days: Int) -> Date {
  today.plus_days(days) else panic("today is far from the ends of the calendar")
}

fn hired(today: Date) -> List<Vendor> {
  [
    Vendor {
      id: no_id,
      name: "Osteria Lume",
      event: :dinner,
      rate: :per_head(85_00, 30_00),
      minimum: 1500_00,
      service_rate: 20_00,
      deadline: :locked(days_from(today, -3), guests.Count { adults: 22, children: 3 }),
    },
    Vendor {
      id: no_id,
      name: "Fig & Thyme Catering",
      event: :reception,
      rate: :per_head(118_00, 45_00),
      minimum: 8000_00,
      service_rate: 22_00,
      deadline: :due(days_from(today, 6)),
      payments: [
        Payment { id: no_id, due: days_from(today, -90), amount: :fixed(2500_00), paid: 2500_00 },
        Payment { id: no_id, due: days_from(today, 6), amount: :share(50_00) },
      ],
    },
    Vendor {
      id: no_id,
      name: "Copper Still Bar",
      event: :reception,
      rate: :per_head(42_00, 0),
      minimum: 3000_00,
      service_rate: 18_00,
      deadline: :due(days_from(today, 13)),
    },
    Vendor {
      id: no_id,
      name: "Wildflower Tables",
      event: :reception,
      rate: :per_step(Step { unit: :table, seats: 8, price: 280_00 }),
      service_rate: 10_00,
      deadline: :due(days_from(today, 10)),
    },
    Vendor {
      id: no_id,
      name: "Valley Coaches",
      event: :reception,
      rate: :per_step(Step { unit: :bus, seats: 24, price: 850_00 }),
      service_rate: 15_00,
      deadline: :due(days_from(today, 13)),
      payments: [Payment { id: no_id, due: days_from(today, -2), amount: :fixed(500_00) }],
    },
    Vendor {
      id: no_id,
      name: "Alder Barn",
      event: :reception,
      rate: :flat(9500_00),
      balance_due: days_from(today, 10),
      payments: [
        Payment {
          id: no_id,
          due: days_from(today, -180),
          amount: :share(30_00),
          is_refundable: false,
          paid: 2850_00,
        },
      ],
    },
    Vendor {
      id: no_id,
      name: "Sunday Kitchen",
      event: :brunch,
      rate: :per_head(36_00, 15_00),
      minimum: 2000_00,
      service_rate: 18_00,
      deadline: :due(days_from(today, 16)),
    },
  ]
}

const out = Party {}

fn yes(adults: PartySize, children: PartySize = 0) -> Party {
  Party { adults, children, reply: :yes }
}

fn no(adults: PartySize, children: PartySize = 0) -> Party {
  Party { adults, children, reply: :no }
}

fn maybe(adults: PartySize, children: PartySize = 0) -> Party { Party { adults, children } }

fn drives(name: Str, dinner: Party, reception: Party, brunch: Party) -> Household {
  Household { id: no_id, name, dinner, reception, brunch }
}

fn rides(name: Str, dinner: Party, reception: Party, brunch: Party) -> Household {
  Household { ..drives(name, dinner, reception, brunch), rides_shuttle: true }
}

fn in_group(group: Str, members: [Household]) -> List<Household> {
  members.map(member => Household { ..member, group })
}

fn households() -> List<Household> {
  in_group("Maya's side", mayas_side)
    + in_group("Theo's side", theos_side)
    + in_group("Friends", friends)
    + in_group("Work", colleagues)
}

const mayas_side: List<Household> = [
  rides("Anil & Sunita Rao", yes(2), yes(2), yes(2)),
  rides("Priya & Dev Kapoor", yes(2, 2), yes(2, 2), yes(2, 2)),
  rides("Nani Rao", yes(1), yes(1), maybe(1)),
  rides("The Mehtas", no(2), maybe(2, 3), maybe(2, 3)),
  drives("Cousin Arjun", out, maybe(1), out),
  rides("The Iyers", yes(2), yes(4), yes(4)),
  drives("Leela & Sam Nair", out, no(2), no(2)),
  rides("The Desais", out, yes(2, 1), maybe(2, 1)),
  drives("The Banerjees", out, yes(3), out),
  drives("The Pereiras", out, yes(3), out),
]

const theos_side: List<Household> = [
  drives("Helen & Paul Marsh", yes(2), yes(2), yes(2)),
  rides("Clara & Ben Ortiz", yes(2, 1), yes(2, 1), yes(2, 1)),
  rides("Grandpa Walt", yes(1), yes(1), yes(1)),
  rides("The Lindqvists", yes(2), yes(4), maybe(4)),
  drives("Aunt Bea & Ruth", out, yes(2), yes(2)),
  rides("The Gallaghers", out, maybe(2, 2), maybe(2, 2)),
  drives("Uncle Frank", out, no(1), out),
  drives("The Whitakers", out, yes(3, 1), no(3, 1)),
  drives("The Novaks", out, maybe(4), out),
]

const friends: List<Household> = [
  rides("Zoe Adler & Kit Lam", yes(2), yes(2), yes(2)),
  rides("Marcus & Jo Bell", yes(2), yes(2), yes(2)),
  rides("Imani Okafor", yes(1), yes(2), maybe(2)),
  rides("Tomás Reyes", yes(1), yes(2), no(2)),
  rides("The Chens", out, yes(2, 2), yes(2, 2)),
  rides("Noor & Eli Haddad", out, maybe(2), maybe(2)),
  rides("The climbing crew", out, maybe(4), out),
  drives("Hana & Yuki Sato", out, yes(2), out),
  drives("The Abernathys", out, yes(2, 2), out),
  drives("Oscar Duval", out, maybe(2), out),
]

const colleagues: List<Household> = [
  drives("Dana & Lee Fischer", out, yes(2), out),
  drives("Grace Mwangi", out, yes(2), out),
  drives("Rob & Ana Petrov", out, maybe(2), out),
  drives("Felix Brandt", out, no(2), out),
  drives("The O'Connells", out, yes(2, 1), out),
  drives("Mei & Jon Park", out, maybe(2), out),
  drives("The lab", out, yes(5), out),
  drives("The Rossis", out, yes(4), out),
]
