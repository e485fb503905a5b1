// What opening a backup does to the guarantees.
import ./contract { is_turnout_for }
import ./guests { Count, Household, Name }
import ./plan { Plan, Refusal }

pub data Lock { vendor: Name, guarantee: Count }

// What the planner is shown before a backup takes the current plan's place.
pub data Preview { now: List<Lock>, once_open: List<Lock> }

pub fn Preview.new(current: Plan, backup: Plan) -> Preview {
  Preview { now: locks_in(current), once_open: locks_in(in_place_of(current, backup)) }
}

// A deadline may pass, or another tab may change a lock, just after `shown` was drawn.
pub fn opened(current: Plan, backup: Plan, shown: Preview) -> Plan {
  claim succeeds == (shown == Preview(current, backup))
  claim if succeeds {
    shown.now == locks_in(current) and shown.once_open == locks_in(result)
  }

  // It has today's date, so no deadline is left to lock after it's open.
  claim if succeeds { result.today == current.today }

  claim if succeeds { identical(result.called_off, backup.called_off) }

  // It opens with its own households and its own counts, whatever is locked now.
  claim if succeeds {
    result.households.size == backup.households.size and every i, household in result.households {
      household == Household { ..backup.households[i], id: household.id }
    }
  }

  claim if succeeds {
    result.vendors.size == backup.vendors.size and every i, vendor in result.vendors {
      if backup.vendors[i].deadline is :due(date) and date < current.today {
        vendor.deadline is :locked(_, count)
          and is_turnout_for(count, vendor, result.households, result.called_off, :low)
      } else {
        vendor.deadline == backup.vendors[i].deadline
      }
    }
  }

  claim if succeeds {
    every i, vendor in result.vendors { vendor.payments == backup.vendors[i].payments }
  }

  if shown != Preview(current, backup) { fail Refusal.locks_changed }
  in_place_of(current, backup)
}

fn in_place_of(current: Plan, backup: Plan) -> Plan {
  var replacement = backup.numbered_after(current)
  replacement.move_to(current.today)
  replacement
}

fn locks_in(wedding: Plan) -> List<Lock> {
  claim result.size == wedding.vendors.count(vendor => vendor.deadline is :locked(_, _))
  claim every lock: Lock {
    result.has(lock) == any vendor in wedding.vendors {
      vendor.name == lock.vendor
        and vendor.deadline is :locked(_, count)
        and count == lock.guarantee
    }
  }

  wedding.vendors.filter_map(vendor => Lock {
    vendor: vendor.name,
    guarantee: try vendor.guarantee(),
  })
}
