import widgets/dialog
import widgets/shortcuts
import widgets/tabs
import widgets/toasts
import widgets/tooltips
import ./rules/guests { Event }
import ./views/event_card { EventCard }
import ./views/guest_list { GuestList }
import ./views/masthead { Masthead }
import ./views/next_guests { NextGuests }
import ./views/outlook_switch { OutlookSwitch }
import ./views/payment_list { OverdueCount, PaymentList }
import ./views/ticks
import ./views/totals { Totals }
import ./views/vendor_list { VendorList }
import ./wedding

// No handler saves a plan without first looking at the date, which is what locks a deadline.
claim before wedding.save(_) { wedding.check_date called }
claim never uses Storage.set except [wedding.save]

table Section | label: Str {
  guests      | "Guests"
  vendors     | "Vendors"
  next_guests | "One more guest"
  payments    | "Payments"
}

type Shortcut = undo | redo

const commands: List<shortcuts.Command<Shortcut>> = [
  shortcuts.Command { id: Shortcut.undo, label: "Undo", keys: "mod+z" },
  shortcuts.Command { id: Shortcut.redo, label: "Redo", keys: "mod+shift+z" },
]

var section = Section.guests
var listener = shortcuts.Listener()

live shows_selection = @section == :guests and ticks.ids.size > 0

fn run_shortcut(key: KeyEvent) {
  shortcut = @listener.press(key, commands) else return
  match shortcut {
    :undo => wedding.undo_change()
    :redo => wedding.redo_change()
  }
}

view Page() {
  <main class="page" on.keydown={run_shortcut(event)}>
    <Masthead/>
    if wedding.is_only_copy {
      <p class="alert danger" role="alert">
        if wedding.is_unreadable {
          "Your saved plan couldn't be read, and the one here isn't saved."
        } else {
          "Your changes couldn't be saved on this device."
        }
        " Save a backup before you close the page."
      </p>
    } else if wedding.is_unreadable {
      <p class="alert danger" role="alert">
        "Your saved plan couldn't be read, so this is the example. Open a backup if you have one."
      </p>
    }
    <div class="overview">
      <Totals/>
      for occasion in Event.all { <EventCard occasion={occasion}/> }
    </div>
    <div class="tab-bar">
      <tabs.Tabs
        id="sections"
        aria-label="Sections"
        items={Section.all}
        selected={@section}
        on.select={@section = value}
      >
        view label(item) { {item.label} }
      </tabs.Tabs>
      <OverdueCount on.click={@section = :payments}/>
      <OutlookSwitch/>
    </div>
    <tabs.Panel id="sections">
      match @section {
        :guests => <GuestList/>
        :vendors => <VendorList/>
        :next_guests => <NextGuests/>
        :payments => <PaymentList/>
      }
    </tabs.Panel>
    <tooltips.Tooltips/>
    <toasts.ToastList class.beside-selection={@shows_selection}/>
    <dialog.ConfirmDialog/>
  </main>
}
