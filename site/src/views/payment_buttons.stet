// The Payments tab's buttons, and the forms that they open.
import icons { Icon }
import locale
import widgets/dialog
import ../rules/accounts { Due, Payee, VendorPayment }
import ../rules/payments { Payment, Sum }
import ../rules/vendor_draft { Draft }
import ../wedding
import ../words { dollars }
import ./paid_form { BalancePaidForm, PaidForm }
import ./payment_form { PaymentForm }
import ./vendor_form { BalanceDateForm }

type Form =
  | payment(VendorPayment?)
  | paid(row: VendorPayment, offer: Int)
  | balance_paid(payee: Payee, offer: Int)
  | balance_date(Draft)

// This isn't kept in a row, which another tab's change may take away while there's typing.
var open_form: Form? = none

pub view OpenForm() {
  form = @open_form else return

  match form {
    :payment(first) => <PaymentForm first={first} on.close={@open_form = none}/>
    :paid(row, offer) => <PaidForm row={row} offer={offer} on.close={@open_form = none}/>
    :balance_paid(payee, offer) => <BalancePaidForm
      payee={payee}
      offer={offer}
      on.close={@open_form = none}
    />
    :balance_date(first) => <BalanceDateForm first={first} on.close={@open_form = none}/>
  }
}

pub view AddButton() {
  <button
    class="primary"
    disabled={wedding.current.vendors.is_empty()}
    on.click={@open_form = :payment(none)}
  >
    <Icon name={icons.plus}/>"Add payment"
  </button>
}

pub view DueButtons(due: Due) {
  offer = due.amount.at(wedding.outlook)

  match due.debt {
    :payment(row) => <UnpaidButtons row={row} offer={offer}/>
    :balance(payee) => <BalanceButtons payee={payee} offer={offer}/>
  }
}

view UnpaidButtons(row: VendorPayment, offer: Int) {
  <button
    class="small"
    aria-label="Mark paid: {describe(row)}"
    on.click={@open_form = :paid(row, offer)}
  >
    "Mark paid"
  </button>
  <PaymentButtons row={row}/>
}

view BalanceButtons(payee: Payee, offer: Int) {
  <button
    class="small"
    aria-label="Mark paid: {payee.name}'s balance"
    on.click={@open_form = :balance_paid(payee, offer)}
  >
    "Mark paid"
  </button>
  <button
    class="ghost small"
    aria-label="Set date: {payee.name}'s balance"
    on.click={open_balance_date(payee.id)}
  >
    "Set date"
  </button>
}

fn open_balance_date(vendor_id: Int) {
  if wedding.current.vendor(vendor_id) is some(vendor) { @open_form = :balance_date(Draft(vendor)) }
}

pub view PaidButtons(row: VendorPayment, sum: Sum) {
  <button
    class="ghost small"
    aria-label="Correct {describe(row)}"
    on.click={@open_form = :paid(row, sum)}
  >
    "Correct"
  </button>

  <button class="ghost small" aria-label="Mark unpaid: {describe(row)}" on.click={mark_unpaid(row)}>
    "Mark unpaid"
  </button>
  <PaymentButtons row={row}/>
}

fn mark_unpaid(row: VendorPayment) {
  unpaid = Payment { ..row.payment, paid: none }
  wedding.change(it => it.edit_payment(row.payee.id, row.payment, unpaid))
}

view PaymentButtons(row: VendorPayment) {
  <button
    class="ghost icon small"
    aria-label="Change {describe(row)}"
    data-tip="Change"
    on.click={@open_form = :payment(row)}
  >
    <Icon name={icons.pencil}/>
  </button>
  <button
    class="ghost icon small"
    aria-label="Remove {describe(row)}"
    data-tip="Remove"
    on.click={remove(row)}
  >
    <Icon name={icons.trash_2}/>
  </button>
}

fn describe(row: VendorPayment) -> Text { "{row.payee.name}'s {words.amount(row.payment.amount)}" }

action remove(row: VendorPayment) {
  skip if running

  seen = wedding.current.vendor(row.payee.id)?.paid() else return
  detail = if row.payment.paid is some(sum) {
    "The {dollars(sum)} that was paid will no longer count."
  } else {
    "It's due on {locale.date(row.payment.due)}, and hasn't been paid."
  }

  if await dialog.confirm(
    "Remove {describe(row)}?",
    detail: detail,
    accept: "Remove",
    is_destructive: true,
  ) {
    wedding.change(it => {
      it.confirm_paid(row.payee.id, seen)
      it.remove_payment(row.payee.id, row.payment.id)
    })
  }
}
