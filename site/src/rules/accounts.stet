// How one vendor's bill divides into what's paid, what's still to pay and what's to be refunded.
import fields
import time { Date }
import ./contract { paid_to }
import ./guests { Name, Outlook }
import ./payments { Amount, Payment }
import ./vendors { Vendor }

pub type Cents = Int where it >= 0

// An amount in each outlook.
pub data Span { low: Cents = 0, high: Cents = 0 }

pub fn Span.at(self, outlook: Outlook) -> Int {
  if outlook == :low { @low } else { @high }
}

fn Span.beyond(self, other: Span) -> Span {
  Span { low: max(@low - other.low, 0), high: max(@high - other.high, 0) }
}

// An unpaid payment, or if `payment` is none, a balance.
pub data Due { vendor_id: Int, vendor_name: Name, payment: Payment?, date: Date?, amount: Span }

pub Due is fields.Fields

pub fn Due.is_overdue(self, today: Date) -> Bool {
  claim result == (@date is some(day) and day < today and @amount.low + @amount.high > 0)

  @date is some(day) and day < today and @amount != Span {}
}

// The dues are in the order that they come off the bill.
pub data Account { vendor: Vendor, dues: List<Due>, refund: Span }

pub Account is fields.Fields

pub fn Account.new(vendor: Vendor, bill: Span, wedding_day: Date?) -> Account {
  claim result.vendor == vendor
  claim paid_to(vendor) + result.dues.sum(due => due.amount.low) - result.refund.low == bill.low
  claim paid_to(vendor) + result.dues.sum(due => due.amount.high) - result.refund.high == bill.high

  paid = Span { low: vendor.paid(), high: vendor.paid() }
  (vendor_id, vendor_name) = (vendor.id, vendor.name)
  var dues = List<Due>(), left = bill.beyond(paid)
  for payment in unpaid_by_date(vendor) {
    amount = Span {
      low: min(in_cents(payment.amount, bill.low), left.low),
      high: min(in_cents(payment.amount, bill.high), left.high),
    }

    dues.push(Due { vendor_id, vendor_name, payment, date: payment.due, amount })
    left = left.beyond(amount)
  }

  if left != Span {} {
    date = vendor.balance_date(wedding_day)
    dues.push(Due { vendor_id, vendor_name, payment: none, date, amount: left })
  }

  Account { vendor, dues, refund: paid.beyond(bill) }
}

// The sort is stable, so ties stay in the order that they were entered.
fn unpaid_by_date(vendor: Vendor) -> List<Payment> {
  vendor.payments.filter(payment => payment.paid is none).sorted_by(payment => payment.due)
}

fn in_cents(amount: Amount, bill: Int) -> Int {
  match amount {
    :fixed(sum) => sum
    :share(share) => (bill * share + 5_000) / 10_000  // Half a cent rounds up.
  }
}
