// The Payments tab.
import locale
import extra/data_table { Column, actions_column, column }
import ../rules/accounts { Due, Span, VendorPayment }
import ../rules/guests { Outlook }
import ../rules/payments { Payment }
import ../wedding
import ../words
import ./money { Money }
import ./payment_buttons { AddButton, DueButtons, OpenForm, PaidButtons }

// The rules decide the order of the rows, so no column has data to sort by.
const vendor_column = column("vendor", "Vendor", cell_class: "wrap", has_data: false)
const payment_column = column("payment", "Payment", width: 150, has_data: false)
const date_column = column("date", "Due", width: 190, has_data: false)
const low_column = column("low", "Low", width: 130, numeric: true, has_data: false)
const high_column = column("high", "High", width: 130, numeric: true, has_data: false)
const paid_column = column("paid", "Paid", width: 130, numeric: true, has_data: false)

const due_columns: List<Column> = [
  vendor_column,
  payment_column,
  date_column,
  low_column,
  high_column,
  actions_column("Actions", width: 200),
]

const refund_columns: List<Column> = [vendor_column, low_column, high_column]

const paid_columns: List<Column> = [
  vendor_column,
  payment_column,
  date_column,
  paid_column,
  actions_column("Actions", width: 330),
]

pub view OverdueCount(on.click) {
  live count = wedding.ledger.overdue_count(wedding.current.today)

  if @count > 0 {
    <button class="plain overdue-count" on.click={on.click()}>
      <span class="badge danger">"{@count.with_noun("payment", "payments")} overdue"</span>
    </button>
  }
}

pub view PaymentList() {
  <div class="sheet payments">
    <header>
      <dl>
        <div><dt>"Paid"</dt><dd class="paid"><Money cents={wedding.ledger.paid()}/></dd></div>
        <div class="to-pay">
          <dt>"Still to pay"</dt><Both span={wedding.ledger.still_to_pay()}/>
        </div>
        <div class="to-refund"><dt>"Refunds due"</dt><Both span={wedding.ledger.refunds()}/></div>
      </dl>
      <AddButton/>
    </header>
    <Dues/>
    <Refunds/>
    <PaidPayments/>
  </div>
  <OpenForm/>
}

view Both(span: Span) {
  for outlook in Outlook.all {
    <dd><Money cents={span.at(outlook)}/> " " <small>{outlook.name}</small></dd>
  }
}

fn due_key(due: Due) -> Text {
  match due.debt {
    :payment(row) => payment_key(row)
    :balance(payee) => "{payee.id}"
  }
}

fn payment_key(row: VendorPayment) -> Text { "{row.payee.id}-{row.payment.id}" }

view Dues() {
  live table = data_table.table(wedding.ledger.dues, due_key, due_columns, is_paged: false)

  <section class="dues">
    <h2>"Still to pay"</h2>
    <data_table.Table
      table={@table}
      label="Unpaid payments and balances"
      empty="There's nothing left to pay."
    >
      view cell(due, field) { <DueCell due={due} field={field}/> }
    </data_table.Table>
  </section>
}

view DueCell(due: Due, field: Str) {
  match field {
    "vendor" => <strong>{due.payee().name}</strong>
    "payment" => if due.payment() is some(payment) { <Terms payment={payment}/> } else { "Balance" }
    "date" => <div>
      if due.date is some(date) {
        {locale.date(date)}
      } else {
        <span class="muted">"No date"</span>
      }
      if due.is_overdue(wedding.current.today) { " " <span class="badge danger">"Overdue"</span> }
    </div>
    "low" => <Money cents={due.amount.low}/>
    "high" => <Money cents={due.amount.high}/>
    else => <div class="buttons"><DueButtons due={due}/></div>
  }
}

view Refunds() {
  live overpaid = wedding.ledger.accounts.filter(account => account.refund != Span {})
  live table = data_table.table(@overpaid, it => "{it.vendor.id}", refund_columns, is_paged: false)

  if not @overpaid.is_empty() {
    <section class="refunds">
      <h2>"Refunds due"</h2>
      <data_table.Table table={@table} label="Refunds">
        view cell(account, field) {
          match field {
            "vendor" => <strong>{account.vendor.name}</strong>
            "low" => <Money cents={account.refund.low}/>
            else => <Money cents={account.refund.high}/>
          }
        }
      </data_table.Table>
    </section>
  }
}

view PaidPayments() {
  live rows = wedding.ledger.paid_payments()
  live table = data_table.table(@rows, payment_key, paid_columns, is_paged: false)

  <section class="receipts">
    <h2>"Paid"</h2>
    <data_table.Table table={@table} label="Paid payments" empty="Nothing has been paid yet.">
      view cell(row, field) { <PaidCell row={row} field={field}/> }
    </data_table.Table>
  </section>
}

view PaidCell(row: VendorPayment, field: Str) {
  sum = row.payment.paid else panic("only paid payments are listed")

  match field {
    "vendor" => <strong>{row.payee.name}</strong>
    "payment" => <Terms payment={row.payment}/>
    "date" => "{locale.date(row.payment.due)}"
    "paid" => <Money cents={sum}/>
    else => <div class="buttons"><PaidButtons row={row} sum={sum}/></div>
  }
}

view Terms(payment: Payment) {
  <div>
    {words.amount(payment.amount)} if not payment.is_refundable {
      " " <small>"Non-refundable"</small>
    }
  </div>
}
