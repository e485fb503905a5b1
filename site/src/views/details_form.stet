// The form for a wedding's name, date and budget.
import ../rules/decimals { Dollars, Hundredths }
import ../rules/plan { Details }
import ./form_parts { DecimalField, FormDialog, NameField }

pub view DetailsForm(
  title: Str,
  accept: Str,
  first: Details,
  warning: Str = "",
  on.accept: Details,
  on.close,
) {
  var name = first.title
  var date = first.date
  var budget: Dollars? = if first.budget is some(cents) { Hundredths.units(cents) } else { none }

  fn save() {
    on.accept(Details { title: @name.trim(), date: @date, budget: @budget?.units })
    on.close()
  }

  <FormDialog title={title} accept={accept} on.accept={save()} on.close={on.close()}>
    <NameField label="Couple" name={edit @name}/>
    <div class="pair">
      <label>"Wedding day" <input type="date" value={edit @date}/></label>
      <DecimalField label="Budget" sign={:dollars} value={edit @budget} blank_means="None"/>
    </div>
    if warning != "" { <p class="caution">{warning}</p> }
  </FormDialog>
}
