// What's to be paid to a vendor, and what has been. Money is in cents.
import time { Date }
import ./edits { merged }

pub const most_payments = 24

pub type Sum = Int where 1 <= it <= 1_000_000_00

// A part of the whole bill, in hundredths of a percent.
pub type Share = Int where 1 <= it <= 10_000

pub type Amount = fixed(Sum) | share(Share)

pub data Payment {
  key id: Int,
  due: Date,
  amount: Amount,
  is_refundable: Bool = true,
  // What was really paid, which needn't be what the amount came to.
  paid: Sum? = none,
}

// These are in the order that they were entered.
pub type Payments = List<Payment> where it.size <= most_payments

pub fn Payment.edited(self, seen: Payment, typed: Payment) -> Payment {
  claim if typed == seen { result == self }
  claim if seen == self and typed.id == @id { result == typed }
  claim if typed.paid == seen.paid { result.paid == @paid }

  Payment {
    id: @id,
    due: merged(@due, seen.due, typed.due),
    amount: merged(@amount, seen.amount, typed.amount),
    is_refundable: merged(@is_refundable, seen.is_refundable, typed.is_refundable),
    paid: merged(@paid, seen.paid, typed.paid),
  }
}
