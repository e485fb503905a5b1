import widgets/dialog
import ../leaving
import ../rules/vendor_draft { Dollars, Hundredths }

// A browser takes a space for a filled-in field, so `required` needs this pattern beside it.
pub const not_blank = `.*\S.*`

// A stray click outside doesn't close it, so that a half-filled form isn't lost.
pub view FormDialog(title: Str, accept: Str, children: view(), on.accept, on.close) {
  var has_typing = false

  task guard_typing {
    run while @has_typing

    await leaving.ask_first()
  }

  <dialog.AlertDialog class="form-dialog" aria-label={title} on.close={on.close()}>
    <form on.input={@has_typing = true} on.submit={on.accept()}>
      <h2>{title}</h2>
      children()
      <footer>
        <button type="button" on.click={on.close()}>"Cancel"</button>
        <button class="primary">{accept}</button>
      </footer>
    </form>
  </dialog.AlertDialog>
}

pub view NameField(label: Str, edit name: Text) {
  <label>
    {label} <input required autofocus pattern={not_blank} autocomplete="off" value={edit @name}/>
  </label>
}

pub view DollarField(
  label: Str,
  edit amount: Dollars?,
  is_required: Bool = false,
  blank_means: Str = "",
) {
  <label>
    {label}
    <span class="input">
      <span>"$"</span>
      <input
        inputmode="decimal"
        aria-label={label}
        required={is_required}
        pattern={if is_required { not_blank } else { none }}
        placeholder={blank_means}
        value={edit @amount}
      />
    </span>
  </label>
}

pub type PositiveDollars = Hundredths
  where 0 < it <= 1_000_000, "Enter an amount above 0, up to 1,000,000."

pub view SumField(label: Str, edit sum: PositiveDollars?) {
  <label>
    {label}
    <span class="input">
      <span>"$"</span>
      <input inputmode="decimal" aria-label={label} required pattern={not_blank} value={edit @sum}/>
    </span>
  </label>
}
