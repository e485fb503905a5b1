import widgets/tooltips
import ./views/guest_list { GuestList }
import ./views/outlook_switch { OutlookSwitch }
import ./views/totals { Totals }
import ./wedding

view Page() {
  <main class="page">
    <h1>{wedding.current.details.title}</h1>
    <Totals/><OutlookSwitch/>
    <GuestList/>
    <tooltips.Tooltips/>
  </main>
}
