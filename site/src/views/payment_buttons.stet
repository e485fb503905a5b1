// The Payments tab's buttons, and the forms that they open.
import icons { Icon }
import locale
import widgets/dialog
import ../rules/accounts { Due }
import ../rules/payments { Payment }
import ../rules/schedule { Receipt }
import ../rules/vendor_draft { Draft }
import ../wedding
import ../words { dollars }
import ./paid_form { BalancePaidForm, PaidForm }
import ./payment_form { Existing, PaymentForm }
import ./vendor_form { BalanceDateForm }

type Form =
  | payment(Existing?)
  | paid(row: Existing, offer: Int)
  | balance_paid(balance: Due, offer: Int)
  | balance_date(Draft)

// This isn't kept in a row, which another tab's change may take away while there's typing.
var open_form: Form? = none

pub view OpenForm() {
  form = @open_form else return

  match form {
    :payment(first) => <PaymentForm first={first} on.close={@open_form = none}/>
    :paid(row, offer) => <PaidForm row={row} offer={offer} on.close={@open_form = none}/>
    :balance_paid(balance, offer) => <BalancePaidForm
      balance={balance}
      offer={offer}
      on.close={@open_form = none}
    />
    :balance_date(first) => <BalanceDateForm first={first} on.close={@open_form = none}/>
  }
}

pub view AddButton() {
  <button
    class="primary"
    disabled={wedding.current.vendors.is_empty()}
    on.click={@open_form = :payment(none)}
  >
    <Icon name={icons.plus}/>"Add payment"
  </button>
}

pub view DueButtons(due: Due) {
  offer = due.amount.at(wedding.outlook)

  if due.payment is some(payment) {
    row = Existing { vendor_id: due.vendor_id, vendor_name: due.vendor_name, payment }
    <button
      class="small"
      aria-label="Mark paid: {describe(row)}"
      on.click={@open_form = :paid(row, offer)}
    >
      "Mark paid"
    </button>
    <PaymentButtons row={row}/>
  } else {
    <button
      class="small"
      aria-label="Mark paid: {due.vendor_name}'s balance"
      on.click={@open_form = :balance_paid(due, offer)}
    >
      "Mark paid"
    </button>
    <button
      class="ghost small"
      aria-label="Set date: {due.vendor_name}'s balance"
      on.click={open_balance_date(due.vendor_id)}
    >
      "Set date"
    </button>
  }
}

fn open_balance_date(vendor_id: Int) {
  if wedding.current.vendor(vendor_id) is some(vendor) { @open_form = :balance_date(Draft(vendor)) }
}

pub view ReceiptButtons(receipt: Receipt) {
  Receipt { vendor_id, vendor_name, payment, sum } = receipt
  row = Existing { vendor_id, vendor_name, payment }

  <button
    class="ghost small"
    aria-label="Correct {describe(row)}"
    on.click={@open_form = :paid(row, sum)}
  >
    "Correct"
  </button>

  <button class="ghost small" aria-label="Mark unpaid: {describe(row)}" on.click={mark_unpaid(row)}>
    "Mark unpaid"
  </button>
  <PaymentButtons row={row}/>
}

fn mark_unpaid(row: Existing) {
  unpaid = Payment { ..row.payment, paid: none }
  wedding.change(it => it.edit_payment(row.vendor_id, row.payment, unpaid))
}

view PaymentButtons(row: Existing) {
  <button
    class="ghost icon small"
    aria-label="Change {describe(row)}"
    data-tip="Change"
    on.click={@open_form = :payment(row)}
  >
    <Icon name={icons.pencil}/>
  </button>
  <button
    class="ghost icon small"
    aria-label="Remove {describe(row)}"
    data-tip="Remove"
    on.click={remove(row)}
  >
    <Icon name={icons.trash_2}/>
  </button>
}

fn describe(row: Existing) -> Text { "{row.vendor_name}'s {words.amount(row.payment.amount)}" }

action remove(row: Existing) {
  skip if running

  seen = wedding.current.vendor(row.vendor_id)?.paid() else return
  detail = if row.payment.paid is some(sum) {
    "The {dollars(sum)} that was paid will no longer count."
  } else {
    "It's due on {locale.date(row.payment.due)}, and hasn't been paid."
  }

  if await dialog.confirm(
    "Remove {describe(row)}?",
    detail: detail,
    accept: "Remove",
    is_destructive: true,
  ) {
    wedding.change(it => {
      it.confirm_paid(row.vendor_id, seen)
      it.remove_payment(row.vendor_id, row.payment.id)
    })
  }
}
