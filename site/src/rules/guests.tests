const households: List<Household> = [
  Household {
    id: 1,
    name: "Abara",
    rides_shuttle: true,
    reception: Party { adults: 2, children: 1, reply: :yes },
  },
  Household { id: 2, name: "Berg", reception: Party { adults: 4, children: 2 } },
  Household {
    id: 3,
    name: "Cruz",
    rides_shuttle: true,
    reception: Party { adults: 8, reply: :no },
    brunch: Party { adults: 1, reply: :yes },
  },
]

test "the low count has those who said yes, and the high count adds the unknowns" {
  reception = Crowd { event: :reception }
  expect head_count(households, reception, :low) == Count { adults: 2, children: 1 }
  expect head_count(households, reception, :high) == Count { adults: 6, children: 3 }
}

test "each event is counted by itself" {
  expect head_count(households, Crowd { event: :brunch }, :high) == Count { adults: 1 }
  expect head_count(households, Crowd { event: :dinner }, :high) == Count {}
}

test "a shuttle counts only the riders who are coming" {
  riders = Crowd { event: :reception, riders_only: true }
  expect head_count(households, riders, :high) == Count { adults: 2, children: 1 }
}

test "a household owes no reply for an event that it isn't invited to" {
  expect households.map(household => household.owes_reply()) == [false, true, false]
}
