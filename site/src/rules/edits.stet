// Another tab may change a record while it's being edited here. So an edit is what was `seen` when
// it began and what was `typed` by its end, and only the fields in which those differ are saved.
pub data Edit<T> { seen: T, typed: T }

// One field after an edit. If both tabs changed it, this one wins, since it's the later to save.
pub fn merged<T: Equal + Copy>(saved: T, seen: T, typed: T) -> T {
  if typed == seen { saved } else { typed }
}
