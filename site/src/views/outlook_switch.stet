import ../rules/guests { Outlook }
import ../wedding

// Chooses the total that a household's or a guest's cost is measured against.
pub view OutlookSwitch() {
  <div class="row">
    <span class="muted" id="outlook-label">"Price guests as if unknowns"</span>
    <div class="segmented" role="group" aria-labelledby="outlook-label">
      for outlook in Outlook.all {
        <button aria-pressed={outlook == wedding.outlook} on.click={wedding.assume(outlook)}>
          if outlook == :low { "Say no" } else { "Say yes" }
        </button>
      }
    </div>
  </div>
}
