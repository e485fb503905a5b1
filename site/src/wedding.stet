// The plan that's open, which is saved in the browser. Every change goes through `change`.
import locale
import storage
import time { Date }
import ./rules/estimate { Estimate }
import ./rules/example
import ./rules/guests { Household, Outlook }
import ./rules/plan { Plan }

var today = read_date()

live saved = storage.slot("wedding", example.wedding(@today))

pub live current = as_of(@saved.value, @today)
pub live low = Estimate(@current, :low)
pub live high = Estimate(@current, :high)

// The outlook in which single households and guests are priced.
pub var outlook = Outlook.high
pub live assumed = if @outlook == :low { @low } else { @high }

pub fn assume(chosen: Outlook) { @outlook = chosen }

fn read_date() -> Date { locale.local_date(Clock.now()) else time.date(Clock.now()) }

fn as_of(take dated: Plan, day: Date) -> Plan {
  dated.move_to(day)
  dated
}

// Any deadline that has passed is locked before the change is made.
pub fn change(make_change: fn(edit Plan)) {
  @today = read_date()
  @saved.read_again()
  var changed = copy @current
  make_change(edit changed)
  @saved.set(changed)
}

pub fn put_households(households: [Household]) {
  change(it => for household in households { it.put_household(household) })
}

pub fn remove_households(ids: Set<Int>) { change(it => it.remove_households(ids)) }

task follow_the_date {
  loop {
    await sleep(1m)
    @today = read_date()
  }
}
