// The plan that's open, which is saved in the browser. Every change goes through `change`.
import locale
import storage
import time { Date }
import ./rules/estimate { Estimate }
import ./rules/example
import ./rules/plan { Plan }

var today = read_date()

live saved = storage.slot("wedding", example.wedding(@today))

pub live current = as_of(@saved.value, @today)
pub live low = Estimate(@current, :low)
pub live high = Estimate(@current, :high)

fn read_date() -> Date { locale.local_date(Clock.now()) else time.date(Clock.now()) }

fn as_of(take dated: Plan, day: Date) -> Plan {
  dated.move_to(day)
  dated
}
