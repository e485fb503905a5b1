// Which of the guest list's columns are shown. A phone has room for one event's, and any wider
// window has them all.
import ../rules/guests { Event }
import ./guest_rows

const phone = "screen and (width < 42rem)"
const cell_editor = ".guest-grid :is(select, input:not([type=checkbox]))"

pub var is_phone = Window.matches_media(phone)

// None stands for all the columns.
var chosen_event: Event? = Event.reception
live only_event = if @is_phone { @chosen_event } else { none }

task follow_the_width {
  loop {
    await Window.wait_for(["resize"])

    // Hiding a column would lose what's being typed in it.
    while not Window.find(cell_editor, "").is_empty() { await Window.wait_for_match(cell_editor) }
    @is_phone = Window.matches_media(phone)
  }
}

pub live has_all = @only_event is none

pub live columns = if @only_event is some(occasion) {
  guest_rows.columns_at(occasion)
} else {
  guest_rows.columns()
}

pub view EventChooser() {
  <div class="sheet-bar event-chooser">
    <div class="segmented" role="group" aria-label="Event to show">
      for occasion in Event.all {
        <button aria-pressed={@chosen_event == occasion} on.click={@chosen_event = occasion}>
          {occasion.short_label}
        </button>
      }
      <button aria-pressed={@chosen_event is none} on.click={@chosen_event = none}>
        "All columns"
      </button>
    </div>
  </div>
}
