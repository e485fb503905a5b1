// What some guests cost at each vendor, with the reason wherever it isn't the price a head.
import ../rules/estimate { Effect }
import ./money { Money }

pub view EffectList(effects: [Effect]) {
  <ul class="ledger effects">
    for effect in effects key effect.vendor.id {
      <li>
        <span>
          {effect.vendor.name}
          if reason(effect) is some(text) { " " <small>{text}</small> }
        </span>
        " "
        <Money cents={effect.cost()}/>
      </li>
    }
  </ul>
}

fn reason(effect: Effect) -> Text? {
  if effect.vendor.rate is :flat(_) { return "Flat fee" }
  (before, after) = (effect.vendor.bill(effect.before), effect.vendor.bill(effect.after))
  extent = if effect.cost() == 0 { "Covered" } else { "Partly covered" }
  if after.unused_guarantee < before.unused_guarantee { return "{extent} by the guaranteed count" }
  if after.unused_minimum < before.unused_minimum { return "{extent} by the minimum spend" }

  unit = (try effect.vendor.step()).unit
  match effect.added_steps() {
    0 => "No extra {unit.one}"
    1 => "1 more {unit.one}"
    else => "{effect.added_steps()} more {unit.many}"
  }
}
