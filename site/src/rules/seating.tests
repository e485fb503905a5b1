import ./guests { Count }
import ./helpers { march }

const coach = Vendor {
  id: 1,
  name: "Coach",
  event: :reception,
  rate: :per_step(Step { unit: :bus, seats: 4, price: 300_00 }),
}

fn seat(vendor: Vendor, adults: Heads) -> Seating {
  Seating.at(vendor, Count { adults }) else panic("a coach has seats")
}

const crowds: List<Heads> = [0, 1, 2, 3, 4, 5, 6, 7, 8, 9]

test "a bus is full at a multiple of its seats, and has a lone guest just after" {
  expect crowds.filter(heads => seat(coach, heads).is_full()) == [0, 4, 8]
  expect crowds.filter(heads => seat(coach, heads).has_lone_guest()) == [1, 5, 9]
  expect [0, 1, 4, 5].map(heads => seat(coach, heads).spare_seats()) == [0, 3, 0, 3]
}

test "a bus that's guaranteed stays, so nobody triggers it" {
  locked = Vendor { ..coach, deadline: :locked(march(1), Count { adults: 5 }) }

  expect seat(locked, 0).booked == 2
  expect crowds.filter(heads => seat(locked, heads).is_full()) == [8]
  expect crowds.filter(heads => seat(locked, heads).has_lone_guest()) == [9]
}
