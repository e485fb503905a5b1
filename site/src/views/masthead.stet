// The wedding's name, and the commands that are about the whole plan.
import icons { Icon }
import locale
import time { Date }
import uploads
import widgets/menus { Menu, MenuItem }
import ../files
import ../rules/plan { Details, Plan }
import ../wedding
import ../words
import ./backup_question { BackupQuestion }
import ./details_form { DetailsForm }

type Form = details(seen: Details) | new_wedding

var open_form: Form? = none

pub view Masthead() {
  live details = wedding.current.details

  <header class="masthead">
    <svg class="rings" viewBox="0 0 40 26" aria-hidden="true">
      <circle cx="13" cy="13" r="11"/>
      <circle cx="27" cy="13" r="11"/>
    </svg>
    <h1>{@details.title}</h1>
    if @details.date is some(date) { <p class="muted">{describe_day(date)}</p> }
    <Tools/>
  </header>
  if files.offered is some(backup) {
    <BackupQuestion backup={backup} on.close={files.end_offer()}/>
  }
  if @open_form is some(:details(seen)) {
    <DetailsForm
      key="details"
      title="Name, date and budget"
      accept="Save"
      first={seen}
      on.accept={wedding.change(it => it.details = it.details.edited(seen, value))}
      on.close={@open_form = none}
    />
  } else if @open_form == :new_wedding {
    <DetailsForm
      key="new"
      title="New wedding"
      accept="Start"
      first={Details { title: "" }}
      warning="This replaces the plan that's open with an empty one."
      on.accept={start(value)}
      on.close={@open_form = none}
    />
  }
}

view Tools() {
  <div class="row tools">
    if wedding.is_example {
      <span class="muted wide-only">"This is an example."</span>
      <button on.click={@open_form = :new_wedding}>"Start your own"</button>
    }
    <button
      class="ghost icon"
      aria-label="Undo"
      data-tip="Undo"
      disabled={not wedding.can_undo}
      on.click={wedding.undo_change()}
    >
      <Icon name={icons.undo_2}/>
    </button>
    <button
      class="ghost icon"
      aria-label="Redo"
      data-tip="Redo"
      disabled={not wedding.can_redo}
      on.click={wedding.redo_change()}
    >
      <Icon name={icons.redo_2}/>
    </button>
    <button
      class="ghost icon"
      aria-label="Save a backup"
      data-tip="Save a backup"
      on.click={files.save_backup()}
    >
      <Icon name={icons.download}/>
    </button>
    <uploads.FileButton
      class="ghost icon"
      aria-label="Open a backup"
      data-tip="Open a backup"
      accept=".json"
      multiple={false}
      on.files={for file in value { files.offer_backup(file) }}
    >
      <Icon name={icons.folder_open}/>
    </uploads.FileButton>
    <Menu>
      view label() { "Plan" <Icon name={icons.chevron_down}/> }
      <MenuItem on.click={@open_form = :details(wedding.current.details)}>
        "Name, date and budget…"
      </MenuItem>
      <MenuItem on.click={files.download_guest_list()}>"Download the guest list"</MenuItem>
      <MenuItem on.click={@open_form = :new_wedding}>"New wedding…"</MenuItem>
    </Menu>
  </div>
}

fn start(details: Details) {
  var empty = Plan(wedding.current.today)
  empty.details = details
  wedding.open(empty)
}

fn describe_day(date: Date) -> Text {
  days = time.days_between(wedding.current.today, date)
  written = locale.date(date, :long)
  if days < 0 { written } else { "{written} · {words.days_ahead(days)}" }
}
