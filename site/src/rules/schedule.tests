import ./estimate { Estimate }
import ./guests { Event, Household }
import ./helpers { march, plan_of }
import ./payments { Payment }

const days = [1, 2, 3].map(march)

// Generated dates are moved onto three days, so that many of them tie.
fn tied(date: Date) -> Date { days[date.day % 3] }

fn with_tied_dates(vendor: Vendor) -> Vendor {
  Vendor {
    ..vendor,
    balance_due: vendor.balance_due.map(tied),
    payments: vendor.payments.map(payment => Payment { ..payment, due: tied(payment.due) }),
  }
}

data Row { vendor_id: Int, payment_id: Int?, date: Date?, cents: Int }

// The rows include every balance, and `refund` is all that the vendors end up owing.
data Model { rows: List<Row>, refund: Int }

// A slow model, which sorts nothing. It takes each day in turn, and on it each vendor.
fn walk_the_calendar(wedding: Plan, outlook: Outlook) -> Model {
  bills = Estimate(wedding, outlook).lines.map(line => line.total())
  var left = copy bills, cents_by_id = Map<Int, Int>(), refund = 0
  for i, vendor in wedding.vendors {
    for payment in vendor.payments { left[i] -= payment.paid else 0 }
    if left[i] < 0 { refund -= replace(edit left[i], 0) }
    for day in days {
      for payment in vendor.payments.filter(it => it.due == day and it.paid is none) {
        asked = match payment.amount {
          :fixed(sum) => Int(sum)
          :share(share) => (bills[i] * share / 5_000 + 1) / 2
        }

        cents_by_id[payment.id] = min(asked, left[i])
        left[i] -= min(asked, left[i])
      }
    }
  }

  var rows = List<Row>()
  for date in days.map(day => some(day)) + [none] {
    for i, vendor in wedding.vendors {
      for payment in vendor.payments.filter(it => it.due == date) {
        cents = cents_by_id.get(payment.id) else continue
        rows.push(Row { vendor_id: vendor.id, payment_id: payment.id, date, cents })
      }

      if date == [vendor.balance_due, wedding.details.date].filter_map(it => it).first() {
        rows.push(Row { vendor_id: vendor.id, payment_id: none, date, cents: left[i] })
      }
    }
  }

  Model { rows, refund }
}

test "the rows, their order and the totals match the slow model" (
  households: List<Household>,
  hired: List<Vendor>,
  wedding_day: Date?,
  outlook: Outlook,
  called_off: Event?,
) {
  var wedding = plan_of(households, hired.map(with_tied_dates))
  wedding.details.date = wedding_day.map(tied)
  if called_off is some(event) { wedding.set_called_off(event, true) }
  listed = Schedule(wedding)
  model = walk_the_calendar(wedding, outlook)
  other = walk_the_calendar(wedding, if outlook == :low { :high } else { :low })

  var expected = List<Row>()
  for i, row in model.rows {
    if row.payment_id is not none or row.cents + other.rows[i].cents > 0 { expected.push(row) }
  }

  expect expected == listed.dues.map(due => Row {
    vendor_id: due.payee().id,
    payment_id: due.payment()?.id,
    date: due.date,
    cents: due.amount.at(outlook),
  })

  expect listed.refunds().at(outlook) == model.refund
  expect listed.paid_payments().sum(it => Int(it.payment.paid else panic("it's paid")))
    == listed.paid()
  expect listed.paid() + listed.still_to_pay().at(outlook) - model.refund
    == Estimate(wedding, outlook).total()
}
