import widgets/tooltips
import ./views/guest_list { GuestList }
import ./views/outlook_switch { OutlookSwitch }
import ./rules/guests { Event }
import ./views/event_card { EventCard }
import ./views/totals { Totals }
import ./wedding

view Page() {
  <main class="page">
    <h1>{wedding.current.details.title}</h1>
    <div class="overview">
      <Totals/>
      for occasion in Event.all { <EventCard occasion={occasion}/> }
    </div>
    <OutlookSwitch/>
    <GuestList/>
    <tooltips.Tooltips/>
  </main>
}
