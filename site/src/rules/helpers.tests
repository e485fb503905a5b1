// What the rules' tests share.
import time { Date }
import ./guests { Household }
import ./plan { Plan, no_id }
import ./vendors { Vendor }

pub fn march(day: Int) -> Date {
  Date.of(2027, 3, day) else panic("that's not a day in March")
}

// A plan on March 1, with these households, and these vendors and their payments.
pub fn plan_of(households: [Household], hired: [Vendor]) -> Plan {
  var built = Plan(march(1))
  for household in households { built.add_household(household) }
  for i, vendor in hired {
    built.put_vendor(Vendor { ..vendor, id: no_id })
    for payment in vendor.payments { built.add_payment(built.vendors[i].id, payment) }
  }

  built
}
