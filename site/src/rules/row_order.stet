// The order of the guest list's rows, by their ids.

// The `held` rows stay as they are, whether or not they still match. Any other that matches comes
// after the row that it follows in `matching`.
pub fn around(held: [Int], matching: [Int]) -> List<Int> {
  var followers = Map.of(held, id => (id, List<Int>()))
  var order = List<Int>(), last_held: Int? = none
  for id in matching {
    if followers.has(id) {
      last_held = id
    } else if last_held is some(leader) {
      followers.get_or_insert(leader, []).push(id)
    } else {
      order.push(id)
    }
  }

  for id, others in followers {
    order.push(id)
    order.extend(others)
  }

  order
}

expect around([], [3, 1, 2]) == [3, 1, 2]
expect around([5, 2, 9], [1, 2, 3, 4, 5]) == [1, 5, 2, 3, 4, 9]

test "held rows keep their order, and each that matches is listed once" (
  some_rows: Set<u8>,
  others: Set<u8>,
) {
  var held = List<Int>(), matching = List<Int>()
  for id in some_rows { held.push(id) }
  for id in others { matching.push(id) }
  order = around(held, matching)
  expect order.filter(id => held.has(id)) == held
  expect order.sorted() == (held + matching.filter(id => not held.has(id))).sorted()
}
