import icons { Icon }
import ../rules/vendors { Unit }

pub view UnitIcon(unit: Unit) {
  <Icon name={if unit == :bus { icons.bus } else { icons.utensils }}/>
}
