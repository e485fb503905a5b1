// The forms that ask for the dollars that were really paid.
import ../rules/accounts { Payee, VendorPayment }
import ../rules/decimals { Hundredths, PaymentDollars }
import ../rules/payments { Payment, Sum }
import ../rules/plan { Refusal }
import ../wedding
import ../words { dollars }
import ./form_parts { DecimalField, FormDialog }

pub view PaidForm(row: VendorPayment, offer: Int, on.close) {
  fn save(sum: Sum) {
    typed = Payment { ..row.payment, paid: sum }
    if wedding.change(it => it.edit_payment(row.payee.id, row.payment, typed)) { on.close() }
  }

  <SumForm
    title="Paid to {row.payee.name}"
    hint="This is for the payment of {words.amount(row.payment.amount)}."
    offer={offer}
    on.accept={save(value)}
    on.close={on.close()}
  />
}

// Another tab may have recorded the same money, so after any change there it takes a second press.
pub view BalancePaidForm(payee: Payee, offer: Int, on.close) {
  var seen = paid_so_far(payee.id)

  fn save(sum: Sum) {
    paid_before = copy @seen
    is_saved = wedding.change(it => {
      it.confirm_paid(payee.id, paid_before else fail Refusal.gone)
      it.pay_balance(payee.id, sum)
    })

    if is_saved { on.close() } else { @seen = paid_so_far(payee.id) }
  }

  <SumForm
    title="Balance paid to {payee.name}"
    hint={paid_so_far(payee.id).map(paid => "They've been paid {dollars(paid)} so far.") else ""}
    offer={offer}
    on.accept={save(value)}
    on.close={on.close()}
  />
}

// This is none once the vendor has been removed.
fn paid_so_far(vendor_id: Int) -> Int? { wedding.current.vendor(vendor_id)?.paid() }

view SumForm(title: Str, hint: Str, offer: Int, on.accept: Sum, on.close) {
  var sum: PaymentDollars? = if Sum.of(offer) is some(cents) {
    Hundredths.units(cents)
  } else {
    none
  }

  <FormDialog
    title={title}
    accept="Save"
    on.accept={on.accept(@sum?.units else panic("the form can't be sent while it's blank"))}
    on.close={on.close()}
  >
    <DecimalField label="Amount paid" sign={:dollars} value={edit @sum}/>
    <small class="muted">{hint}</small>
  </FormDialog>
}
