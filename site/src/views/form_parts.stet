import widgets/dialog
import ../leaving

// A browser takes a space for a filled-in field, so `required` needs this pattern beside it.
pub const not_blank = `.*\S.*`

// A stray click outside doesn't close it, so that a half-filled form isn't lost.
pub view FormDialog(title: Str, accept: Str, children: view(), on.accept, on.close) {
  var has_typing = false

  task guard_typing {
    run while @has_typing

    await leaving.ask_first()
  }

  <dialog.AlertDialog class="form-dialog" aria-label={title} on.close={on.close()}>
    <form on.input={@has_typing = true} on.submit={on.accept()}>
      <h2>{title}</h2>
      children()
      <footer>
        <button type="button" on.click={on.close()}>"Cancel"</button>
        <button class="primary">{accept}</button>
      </footer>
    </form>
  </dialog.AlertDialog>
}

pub view NameField(label: Str, edit name: Text) {
  <label>
    {label} <input required autofocus pattern={not_blank} autocomplete="off" value={edit @name}/>
  </label>
}

pub type Sign = dollars | percent

// The caller ties `value` to a number from rules/decimals.stet, whose type decides what's accepted.
// The field is required unless `blank_means` says what a blank stands for.
pub view DecimalField(label: Str, sign: Sign, blank_means: Str? = none, ...input) {
  <label>
    {label}
    <span class="input">
      if sign == :dollars { <span>"$"</span> }
      <input
        inputmode="decimal"
        aria-label={label}
        required={blank_means is none}
        pattern={if blank_means is none { not_blank } else { none }}
        placeholder={blank_means}
        ...
      />
      if sign == :percent { <span>"%"</span> }
    </span>
  </label>
}
