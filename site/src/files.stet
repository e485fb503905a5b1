// Taking a plan out of the browser, and bringing one back.
import browser
import json
import widgets/toasts
import ./rules/guest_sheet
import ./rules/plan { Plan }
import ./wedding

// A backup that has been read, and that the planner has yet to open or turn down.
pub var offered: Plan? = none

pub fn download_guest_list() {
  // Excel needs the byte-order mark to read accents.
  Files.download(File(["\u{feff}{guest_sheet.write(wedding.current.households)}"], "guests.csv"))
}

pub fn save_backup() {
  Files.download(File([json.encode(wedding.current)], "wedding-{wedding.current.today}.json"))
}

pub action offer_backup(file: File) {
  queue if running

  text = await Files.read_text(file)
  backup = json.try_decode<Plan>(text else "") else {
    toasts.show("That file isn't a backup from this page.", kind: :error)
    return
  }

  wedding.check_date()
  @offered = backup
}

pub fn end_offer() { @offered = none }
