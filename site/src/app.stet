import widgets/dialog
import widgets/tabs
import widgets/tooltips
import ./rules/guests { Event }
import ./views/event_card { EventCard }
import ./views/guest_list { GuestList }
import ./views/next_guests { NextGuests }
import ./views/outlook_switch { OutlookSwitch }
import ./views/totals { Totals }
import ./views/vendor_list { VendorList }
import ./wedding

table Section | label: Str {
  guests      | "Guests"
  vendors     | "Vendors"
  next_guests | "One more guest"
}

var section = Section.guests

view Page() {
  <main class="page">
    <h1>{wedding.current.details.title}</h1>
    <div class="overview">
      <Totals/>
      for occasion in Event.all { <EventCard occasion={occasion}/> }
    </div>
    <div class="tab-bar">
      <tabs.Tabs
        id="sections"
        aria-label="Sections"
        items={Section.all}
        selected={@section}
        on.select={@section = value}
      >
        view label(item) { {item.label} }
      </tabs.Tabs>
      <OutlookSwitch/>
    </div>
    <tabs.Panel id="sections">
      match @section {
        :guests => <GuestList/>
        :vendors => <VendorList/>
        :next_guests => <NextGuests/>
      }
    </tabs.Panel>
    <tooltips.Tooltips/>
    <dialog.ConfirmDialog/>
  </main>
}
