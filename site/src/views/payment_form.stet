// The form that adds a payment or changes one.
import ../rules/accounts { VendorPayment }
import ../rules/decimals { Hundredths, PaymentDollars, PaymentPercent }
import ../rules/payments { Amount, Payment }
import ../rules/plan { no_id }
import ../wedding
import ../words
import ./form_parts { DecimalField, FormDialog }

// `first` is the payment as it was when the form opened, or none for a new one.
pub view PaymentForm(first: VendorPayment?, on.close) {
  var vendor_id = first?.payee.id
  var due = first?.payment.due
  var is_share = first?.payment.amount is some(:share(_))
  var sum: PaymentDollars? = if first?.payment.amount is some(:fixed(cents)) {
    Hundredths.units(cents)
  } else {
    none
  }

  var share: PaymentPercent? = if first?.payment.amount is some(:share(part)) {
    Hundredths.units(part)
  } else {
    none
  }

  var is_refundable = first?.payment.is_refundable else true

  fn typed_payment() -> Payment? {
    Payment {
      id: first?.payment.id else no_id,
      due: try @due,
      amount: if @is_share { :share(try @share?.units) } else { :fixed(try @sum?.units) },
      is_refundable: @is_refundable,
      paid: first?.payment.paid,
    }
  }

  fn save() {
    (some(payee_id), some(typed)) = (@vendor_id, typed_payment())
      else panic("the form can't be sent while something that's needed is blank")
    is_saved = wedding.change(it => if first is some(seen) {
      it.edit_payment(payee_id, seen.payment, typed)
    } else {
      it.add_payment(payee_id, typed)
    })

    if is_saved { on.close() }
  }

  <FormDialog
    title={if first is some(seen) { "Payment to {seen.payee.name}" } else { "New payment" }}
    accept="Save"
    on.accept={save()}
    on.close={on.close()}
  >
    if first is none { <VendorField id={edit @vendor_id}/> }
    <div class="pair">
      if @is_share {
        <DecimalField label="Share of the bill" sign={:percent} value={edit @share}/>
      } else {
        <DecimalField label="Amount" sign={:dollars} value={edit @sum}/>
      }
      <label class="beside-field">
        <input type="checkbox" role="switch" checked={edit @is_share}/>"As a percentage"
      </label>
    </div>
    <div class="pair">
      <label>"Due date" <input type="date" required value={edit @due}/></label>
      <label class="beside-field">
        <input
          type="checkbox"
          role="switch"
          checked={not @is_refundable}
          on.change={@is_refundable = not checked}
        />
        "Non-refundable"
      </label>
    </div>
    if first?.payment.paid is some(paid) {
      <small class="muted">
        "It's recorded as {words.dollars(paid)} paid. To change that, use Correct."
      </small>
    }
  </FormDialog>
}

view VendorField(edit id: Int?) {
  <label>
    "Vendor"
    <select required value={edit @id}>
      <option value="">"Choose a vendor"</option>
      for vendor in wedding.current.vendors { <option value="{vendor.id}">{vendor.name}</option> }
    </select>
  </label>
}
