// What some guests cost at each vendor, with the reason wherever it isn't the price a head.
import ../rules/estimate { Effect, without_flat_fees }
import ../words
import ./money { Money }

pub view EffectList(effects: [Effect]) {
  <ul class="ledger effects">
    for effect in without_flat_fees(effects) key effect.vendor.id {
      <li>
        <span>
          {effect.vendor.name}
          if reason(effect) is some(text) { " " <small>{text}</small> }
        </span>
        " "
        <Money cents={effect.cost()}/>
      </li>
    }
  </ul>
}

fn reason(effect: Effect) -> Text? {
  if effect.cushion() is some(cushion) {
    extent = if effect.cost() == 0 { "Covered" } else { "Partly covered" }
    return "{extent} by the {cushion.label}"
  }

  unit = (try effect.vendor.step()).unit
  added = effect.added_steps()
  if added == 0 { "No extra {unit.one}" } else { words.more_units(added, unit) }
}
