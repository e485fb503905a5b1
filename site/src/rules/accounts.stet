// How one vendor's bill divides into what's paid, what's still to pay and what's to be refunded.
import fields
import time { Date }
import ./contract { comes_to, kept_by, paid_to }
import ./guests { Count, Name, Outlook }
import ./payments { Amount, Payment }
import ./vendors { Vendor }

pub type Cents = Int where it >= 0

// An amount in each outlook.
pub data Span { low: Cents = 0, high: Cents = 0 }

pub fn Span.at(self, outlook: Outlook) -> Int {
  if outlook == :low { @low } else { @high }
}

fn Span.beyond(self, other: Span) -> Span {
  Span { low: max(@low - other.low, 0), high: max(@high - other.high, 0) }
}

// The vendor whom a payment or a balance goes to.
pub data Payee { id: Int, name: Name }

pub fn Payee.new(vendor: Vendor) -> Payee { Payee { id: vendor.id, name: vendor.name } }

// A payment, paid or not, as it's listed among other vendors'.
pub data VendorPayment { payee: Payee, payment: Payment }

pub VendorPayment is fields.Fields

pub type Debt = payment(VendorPayment) | balance(Payee)

// Something that's still to pay, and what it comes to.
pub data Due { debt: Debt, date: Date?, amount: Span }

pub Due is fields.Fields

pub fn Due.payee(self) -> Payee {
  match @debt {
    :payment(unpaid) => unpaid.payee
    :balance(payee) => payee
  }
}

pub fn Due.payment(self) -> Payment? {
  if @debt is :payment(unpaid) { unpaid.payment } else { none }
}

pub fn Due.is_overdue(self, today: Date) -> Bool {
  claim result == (@date is some(day) and day < today and @amount.low + @amount.high > 0)

  @date is some(day) and day < today and @amount != Span {}
}

// The dues are in the order that they come off the bill.
pub data Account { vendor: Vendor, dues: List<Due>, refund: Span }

pub Account is fields.Fields

pub fn Account.new(vendor: Vendor, bill: Span, wedding_day: Date?) -> Account {
  claim result.vendor == vendor
  claim paid_to(vendor) + result.dues.sum(due => due.amount.low) - result.refund.low == bill.low
  claim paid_to(vendor) + result.dues.sum(due => due.amount.high) - result.refund.high == bill.high
  claim result.refund.low == max(paid_to(vendor) - bill.low, 0)
  claim result.refund.high == max(paid_to(vendor) - bill.high, 0)

  spec unpaid = unpaid_by_date(vendor)
  claim unpaid.size <= result.dues.size <= unpaid.size + 1
  claim every due in result.dues {
    due.payee().id == vendor.id and due.payee().name == vendor.name
  }

  claim every i, payment in unpaid {
    is_row_for(payment, result.dues[i], result.dues[..i], vendor, bill)
  }

  claim if result.dues.get(unpaid.size) is some(balance) {
    balance.debt is :balance(_)
      and balance.amount != Span {}
      and balance.date == if vendor.balance_due is some(day) { some(day) } else { wedding_day }
  }

  paid = Span { low: vendor.paid(), high: vendor.paid() }
  payee = Payee(vendor)
  var dues = List<Due>(), left = bill.beyond(paid)
  for at, payment in unpaid_by_date(vendor) {
    invariant dues.size == at
    invariant left.low == max(bill.low - paid.low, 0) - dues.sum(due => due.amount.low)
    invariant left.high == max(bill.high - paid.high, 0) - dues.sum(due => due.amount.high)
    invariant every i, due in dues { is_row_for(unpaid[i], due, dues[..i], vendor, bill) }

    amount = Span {
      low: min(in_cents(payment.amount, bill.low), left.low),
      high: min(in_cents(payment.amount, bill.high), left.high),
    }

    dues.push(Due { debt: :payment(VendorPayment { payee, payment }), date: payment.due, amount })
    left = left.beyond(amount)
  }

  if left != Span {} {
    date = vendor.balance_date(wedding_day)
    dues.push(Due { debt: :balance(payee), date, amount: left })
  }

  Account { vendor, dues, refund: paid.beyond(bill) }
}

// Only refundable money is ever refunded.
pub proof fn a_deposit_is_never_refunded(
  vendor: Vendor,
  low: Count,
  high: Count,
  wedding_day: Date?,
) {
  spec refundable = paid_to(vendor) - kept_by(vendor)
  claim if vendor.bill(low) returns least
      and vendor.bill(high) returns most
      and Account(
        vendor,
        Span { low: least.total, high: most.total },
        wedding_day,
      ) returns account {
    account.refund.low <= refundable and account.refund.high <= refundable
  }
}

spec fn is_row_for(payment: Payment, due: Due, earlier: [Due], vendor: Vendor, bill: Span) -> Bool {
  low_ahead = paid_to(vendor) + earlier.sum(it => it.amount.low)
  high_ahead = paid_to(vendor) + earlier.sum(it => it.amount.high)
  due.debt is :payment(unpaid)
    and unpaid.payment == payment
    and due.date == payment.due
    and due.amount.low == comes_to(payment.amount, bill.low, low_ahead)
    and due.amount.high == comes_to(payment.amount, bill.high, high_ahead)
}

// The sort is stable, so ties stay in the order that they were entered.
fn unpaid_by_date(vendor: Vendor) -> List<Payment> {
  claim is_permutation(result, vendor.payments.filter(payment => payment.paid is none))
  claim every i in 1..result.size { result[i - 1].due <= result[i].due }

  vendor.payments.filter(payment => payment.paid is none).sorted_by(payment => payment.due)
}

fn in_cents(amount: Amount, bill: Int) -> Int {
  match amount {
    :fixed(sum) => sum
    :share(share) => (bill * share + 5_000) / 10_000  // Half a cent rounds up.
  }
}
