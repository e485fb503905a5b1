// Every vendor's account, and all that's still to pay in the order that it falls due.
import time { Date }
import ./accounts { Account, Due, Payee, Span, VendorPayment }
import ./contract { owed_for, paid_to }
import ./estimate { Line }
import ./guests { Outlook }
import ./plan { Plan }
import ./vendors { Vendor }

// There's an account for each of the plan's vendors, in order.
pub data Schedule { accounts: List<Account>, dues: List<Due> }

pub fn Schedule.new(plan: Plan) -> Schedule {
  claim result.accounts.size == plan.vendors.size
  claim every i, account in result.accounts {
    account.vendor == plan.vendors[i] and adds_up(account, plan)
  }

  claim is_permutation(result.dues, result.accounts.flat_map(account => account.dues))
  claim is_by_date(result.dues)

  all = plan.vendors.map(vendor => account_of(vendor, plan))
  Schedule { accounts: all, dues: by_date(all.flat_map(account => account.dues)) }
}

// Paid plus still to pay, less any refund, is the bill.
pub spec fn adds_up(account: Account, plan: Plan) -> Bool {
  paid = paid_to(account.vendor)
  paid + account.dues.sum(due => due.amount.low) - account.refund.low
      == owed_for(account.vendor, plan.households, plan.called_off, :low)
    and paid + account.dues.sum(due => due.amount.high) - account.refund.high
      == owed_for(account.vendor, plan.households, plan.called_off, :high)
}

spec fn is_by_date(dues: [Due]) -> Bool {
  every i in 1..dues.size {
    if dues[i].date is some(later) { dues[i - 1].date is some(earlier) and earlier <= later }
  }
}

fn account_of(vendor: Vendor, plan: Plan) -> Account {
  claim result.vendor == vendor and adds_up(result, plan)

  bill = Span { low: bill_for(vendor, plan, :low), high: bill_for(vendor, plan, :high) }
  Account(vendor, bill, plan.details.date)
}

fn bill_for(vendor: Vendor, plan: Plan, outlook: Outlook) -> Int {
  Line(vendor, plan, outlook).total()
}

// The sort is stable, so ties stay in the vendors' order, with a balance after its payments.
fn by_date(dues: [Due]) -> List<Due> { dues.sorted_by(due => sort_key(due.date)) }

fn sort_key(date: Date?) -> (Bool, Int, Int, Int) {
  if date is some(it) { (false, it.year, it.month, it.day) } else { (true, 0, 0, 0) }
}

pub fn Schedule.paid(self) -> Int {
  claim result == @accounts.sum(account => paid_to(account.vendor))

  @accounts.sum(account => account.vendor.paid())
}

pub fn Schedule.still_to_pay(self) -> Span {
  Span { low: @dues.sum(due => due.amount.low), high: @dues.sum(due => due.amount.high) }
}

pub fn Schedule.refunds(self) -> Span {
  Span {
    low: @accounts.sum(account => account.refund.low),
    high: @accounts.sum(account => account.refund.high),
  }
}

pub fn Schedule.overdue_count(self, today: Date) -> Int {
  @dues.count(due => due.is_overdue(today))
}

// These are by the date that they were due.
pub fn Schedule.paid_payments(self) -> List<VendorPayment> {
  all = @accounts.flat_map(
    account => account.vendor.payments
      .filter(payment => payment.paid is not none)
      .map(payment => VendorPayment { payee: Payee(account.vendor), payment })
  )

  all.sorted_by(it => it.payment.due)
}
