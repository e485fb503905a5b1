// The plan that's open, which is saved in the browser. Every change goes through `change`.
import locale
import storage
import time { Date }
import extra/undo { History }
import widgets/toasts
import ./leaving
import ./rules/backups { Preview }
import ./rules/edits { Edit }
import ./rules/estimate { Effect, Estimate }
import ./rules/example
import ./rules/guests { Household, Outlook }
import ./rules/plan { Plan, Refusal }
import ./rules/schedule { Schedule }
import ./words { dollars }

var today = read_date()
var history = History<Plan>.new(max_steps: 200)

live saved = storage.slot("wedding", example.wedding(@today), on.outside_change: @history.clear())

pub live current = as_of(@saved.value, @today)
pub live low = Estimate(@current, :low)
pub live high = Estimate(@current, :high)
pub live ledger = Schedule(@current)
pub live is_example = @saved.found is none
pub live is_unreadable = @saved.is_unreadable
pub live is_only_copy = @saved.has_failed or (@is_unreadable and not @is_example)
pub live can_undo = @history.can_undo()
pub live can_redo = @history.can_redo()

// The outlook in which single households and guests are priced.
pub var outlook = Outlook.high
pub live assumed = if @outlook == :low { @low } else { @high }

pub fn assume(chosen: Outlook) { @outlook = chosen }

// If the change is refused, this says why and returns false, and none of it is made.
pub fn change(make_change: fn(edit Plan) fails Refusal) -> ignorable Bool {
  var changed = newest()
  @history.change(edit changed, make_change) catch refusal {
    toasts.show("That wasn't saved. {refusal.reason}", kind: :error)
    return false
  }

  save(changed)
  true
}

pub fn open(other: Plan) { change(it => it = other.numbered_after(it)) }

pub fn open_backup(backup: Plan, shown: Preview) -> Bool {
  change(it => it = backups.opened(it, backup, shown))
}

pub fn undo_change() {
  var changed = newest()
  if @history.undo(edit changed) { save(changed) }
}

pub fn redo_change() {
  var changed = newest()
  if @history.redo(edit changed) { save(changed) }
}

pub fn add_households(households: [Household]) -> Bool {
  change_guests(it => for household in households { it.add_household(household) })
}

pub fn edit_households(changes: [Edit<Household>]) -> ignorable Bool {
  change_guests(it => for one in changes { it.edit_household(one.seen, one.typed) })
}

// Warns of each table or bus that the change triggers.
fn change_guests(make_change: fn(edit Plan) fails Refusal) -> Bool {
  before = Estimate(newest(), @outlook)
  if not change(make_change) { return false }
  for i, line in @assumed.lines {
    effect = Effect { vendor: line.vendor, before: before.lines[i].count, after: line.count }
    if line.vendor.step() is some(step) and effect.added_steps() > 0 {
      needed = words.more_units(effect.added_steps(), step.unit)
      toasts.show(
        "That takes {needed} from {line.vendor.name}, adding {dollars(effect.cost())}.",
        kind: :warning,
      )
    }
  }

  true
}

pub fn remove_households(ids: Set<Int>) {
  before = Estimate(newest(), @outlook).total()
  change(it => it.remove_households(ids))
  removed = ids.size.with_noun("household", "households")
  toasts.show(
    "Removed {removed}, saving {dollars(before - @assumed.total())} on the {@outlook.name} total."
  )
}

fn save(take changed: Plan) {
  changed.skip_ids_of(@current)
  @saved.set(changed)
}

// The plan as any tab last saved it, with every deadline that has passed locked.
fn newest() -> Plan {
  check_date()
  @saved.read_again()
  @current
}

// Undo stops at midnight, since going back to before a deadline would change what it guaranteed.
pub fn check_date() {
  date = read_date()
  if date == @today { return }
  @today = date
  @history.clear()
}

// This looks now, and just after each period begins, so that no saving is shown once a lock has
// ruled it out. One long sleep until midnight would run late on a laptop that had been closed.
pub fn watch_the_date(period: Duration) {
  loop {
    check_date()
    now = Clock.now()
    await sleep(now.round_down(period) + period + 500ms - now)
  }
}

task follow_the_date { await watch_the_date(1m) }

// Only the planner's own change may save the example, or replace a save that can't be read.
live has_unsaved_lock =
  not @is_example and not @is_unreadable and @current.vendors != @saved.value.vendors

// If a lock waited for the next change to be saved, it would lift when the device's date went back,
// as it can on a flight west.
task save_new_locks {
  run while @has_unsaved_lock

  locked = newest()
  if @has_unsaved_lock { save(locked) }
}

task guard_the_only_copy {
  run while @is_only_copy

  await leaving.ask_first()
}

fn read_date() -> Date { locale.local_date(Clock.now()) else time.date(Clock.now()) }

fn as_of(take dated: Plan, day: Date) -> Plan {
  dated.move_to(day)
  dated
}
