import ./helpers { march }
import ./payments { Sum }

fn unpaid(id: Int, day: Int, amount: Amount) -> Payment { Payment { id, due: march(day), amount } }

fn paid(id: Int, sum: Sum) -> Payment { Payment { ..unpaid(id, 31, :share(50_00)), paid: sum } }

fn caterer(payments: List<Payment>) -> Vendor {
  Vendor { id: 9, name: "Caterer", event: :reception, rate: :flat(0), payments }
}

fn amounts(account: Account) -> List<(Int?, Int, Int)> {
  account.dues.map(due => (due.payment()?.id, due.amount.low, due.amount.high))
}

const whole_bill = Span { low: 385_00, high: 495_00 }

test "what's paid comes off first, whatever its date, and then the payments by date" {
  vendor = caterer([unpaid(1, 11, :fixed(120_00)), unpaid(2, 6, :share(50_00)), paid(3, 100_00)])
  expect amounts(Account(vendor, whole_bill, none))
    == [(2, 192_50, 247_50), (1, 92_50, 120_00), (none, 0, 27_50)]
}

test "ties go in the order entered, and only a balance is left out when it's nothing" {
  vendor = caterer([7, 5, 6].map(id => unpaid(id, 6, :fixed(400_00))))
  expect amounts(Account(vendor, whole_bill, none))
    == [(7, 385_00, 400_00), (5, 0, 95_00), (6, 0, 0)]
}

test "a share rounds half a cent up, and the last takes what's left" {
  vendor = caterer([1, 2].map(id => unpaid(id, 6, :share(50_00))))
  expect amounts(Account(vendor, Span { low: 1, high: 101 }, none)) == [(1, 1, 51), (2, 0, 50)]
}

test "one outlook can have a refund while the other has a balance" {
  account = Account(caterer([paid(1, 400_00)]), whole_bill, none)
  expect account.refund == Span { low: 15_00 } and amounts(account) == [(none, 0, 95_00)]
}

test "a balance is due on its own date, or else the wedding's" {
  dated = Vendor { ..caterer([]), balance_due: march(25) }
  expect Account(dated, whole_bill, march(20)).dues[0].date == march(25)
  expect Account(caterer([]), whole_bill, march(20)).dues[0].date == march(20)
  expect Account(caterer([]), whole_bill, none).dues[0].date is none
}

test "a row is overdue once its day has ended, unless it's nothing in both outlooks" {
  dues = Account(caterer([1, 2, 3].map(id => unpaid(id, 6, :fixed(400_00)))), whole_bill, none).dues
  expect dues.map(due => due.is_overdue(march(6))) == [false, false, false]
  expect dues.map(due => due.is_overdue(march(7))) == [true, true, false]
}
