// The low and high totals, against the budget.
import ../rules/guests { Outlook }
import ../wedding
import ../words { dollars }
import ./money { Money }

pub view Totals() {
  live low = wedding.low.total()
  live high = wedding.high.total()
  live budget = wedding.current.details.budget

  <section class="totals" aria-label="Totals">
    <dl>
      <Total outlook={:low} cents={@low}/>
      <Total outlook={:high} cents={@high}/>
    </dl>
    <RangeBar low={@low} high={@high} budget={@budget}/>
    if @budget is some(budget) { <p class="verdict">{verdict(@low, @high, budget)}</p> }
  </section>
}

view Total(outlook: Outlook, cents: Int) {
  <div>
    <dt>{outlook.label}</dt>
    <dd class="total"><Money cents={cents}/></dd>
    <dd>{outlook.meaning}</dd>
  </div>
}

view RangeBar(low: Int, high: Int, budget: Int?) {
  live percent_per_cent = 94.0 / F64(max(1, max(high, budget else 0)))

  <div class="range" aria-hidden="true">
    <div class="range-high" style.width="{F64(high) * @percent_per_cent}%"></div>
    <div class="range-low" style.width="{F64(low) * @percent_per_cent}%"></div>
    if budget is some(cents) {
      <div class="range-budget" style.width="{F64(cents) * @percent_per_cent}%"></div>
    }
  </div>
}

fn verdict(low: Int, high: Int, budget: Int) -> Text {
  named = "the {dollars(budget)} budget"
  if low > budget { return "Already {dollars(low - budget)} over {named}." }
  if high > budget { return "Could go {dollars(high - budget)} over {named}." }
  "Within {named}, with at least {dollars(budget - high)} to spare."
}

expect verdict(11_00, 15_00, 10_00) == "Already $1 over the $10 budget."
expect verdict(10_00, 15_00, 10_00) == "Could go $5 over the $10 budget."
expect verdict(5_00, 8_00, 10_00) == "Within the $10 budget, with at least $2 to spare."
