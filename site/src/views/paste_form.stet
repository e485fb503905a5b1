// Adds many households at once.
import ../rules/guest_sheet
import ../rules/guests { Crowd, Household, head_count }
import ../wedding
import ../words
import ./form_parts { FormDialog }

type Reading = found(List<Household>) | refused(Text)

pub view PasteForm(on.close) {
  var text = ""
  live reading = read_list(@text)

  fn add() {
    :found(households) = @reading else return
    if wedding.add_households(households) { on.close() }
  }

  <FormDialog title="Paste a list" accept="Add them" on.accept={add()} on.close={on.close()}>
    <label>
      "A line for each household: its name, adults and children"
      <textarea
        required
        autofocus
        rows="7"
        aria-label="List"
        placeholder="The Okafors, 2, 1"
        value={edit @text}
      ></textarea>
      <small>
        "They're invited to the reception. For the other events, use the headings in a downloaded guest list."
        " Columns headed Address, Email, Phone or Notes are skipped."
      </small>
    </label>
    <div role="status">
      match @reading {
        :found(households) => "{summary(households)}"
        :refused(message) => <p class="caution">{message}</p>
      }
    </div>
  </FormDialog>
}

fn read_list(text: Str) -> Reading {
  :found(guest_sheet.parse(text) catch mistake { return :refused(mistake.message) })
}

fn summary(households: [Household]) -> Text {
  count = head_count(households, Crowd { event: :reception }, :high)
  "{households.size.with_noun("household", "households")}, with {words.people(count)} for the reception."
}
