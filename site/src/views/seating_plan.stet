// A drawing of every table and bus, with a dot for each seat.
import math
import ../rules/estimate { Line }
import ../rules/seating { Seating }
import ../wedding
import ../words

// Past this many tables or buses, only the last ones are drawn.
const most_drawn = 48

// One table or bus. Its first `confirmed` seats are for guests who said yes, and its first `taken`
// are for anyone.
data Load { seats: Int, confirmed: Int, taken: Int, is_lone: Bool }

pub view SeatingPanel() {
  live lines = wedding.assumed.lines.filter(line => line.vendor.step() is not none)

  <aside class="panel" aria-label="Tables and buses">
    <h2>"Tables and buses"</h2>
    for line in @lines key line.vendor.id { <Fleet line={line}/> }
    if @lines.is_empty() {
      <p class="muted">
        "Add a vendor that charges per table or per bus, and its seats will fill up here."
      </p>
    } else {
      <p class="legend">
        <span class="key-yes">"Said yes"</span>
        if wedding.outlook == :high { <span class="key-unknown">"Unknown"</span> }
        <span class="key-spare">"Spare seat"</span>
      </p>
    }
  </aside>
}

view Fleet(line: Line) {
  live confirmed = Line(line.vendor, wedding.current, :low).count.heads()

  seats = Seating.at(line.vendor, line.count) else return
  unit = seats.step.unit
  skipped = max(0, seats.booked - most_drawn)
  spare = seats.spare_seats().with_noun("spare seat", "spare seats")

  <figure class="event-{line.vendor.event.name}">
    <figcaption>
      <strong>
        "{words.units(seats.booked, unit)} for {seats.heads.with_noun(unit.user, "{unit.user}s")}"
      </strong>
      " "
      <small>
        "{line.vendor.name} · " if line.is_called_off { "Called off" } else { {spare} }
      </small>
    </figcaption>
    <div class="fleet" aria-hidden="true">
      if skipped > 0 { <small>"{skipped} more, and"</small> }
      for number in skipped..seats.booked {
        load = load_of(seats, number, @confirmed)
        if unit == :table {
          <RoundTable load={load} number={number + 1}/>
        } else {
          <Bus load={load}/>
        }
      }
    </div>
  </figure>
}

fn load_of(seats: Seating, number: Int, confirmed: Int) -> Load {
  seated_already = number * seats.step.seats
  Load {
    seats: seats.step.seats,
    confirmed: confirmed - seated_already,
    taken: seats.heads - seated_already,
    is_lone: seats.has_lone_guest() and number == seats.booked - 1,
  }
}

view RoundTable(load: Load, number: Int) {
  <svg class="round-table" class.lone={load.is_lone} viewBox="-25 -25 50 50">
    <circle class="body" r="13"/>
    <text y="3.5">"{number}"</text>
    for seat in 0..load.seats {
      angle = F64(seat) / F64(load.seats) * 2.0 * math.pi
      <Seat
        load={load}
        seat={seat}
        x={19.5 * angle.sin()}
        y={-19.5 * angle.cos()}
        radius={min(3.8, 48.0 / F64(load.seats))}
      />
    }
  </svg>
}

// A bus is seen from above, with four seats to a row and an aisle down the middle.
view Bus(load: Load) {
  live length = load.seats.ceil_div(4) * 9 + 17

  <svg
    class="bus"
    class.lone={load.is_lone}
    viewBox="-1 -1 {@length + 2} 48"
    width="{@length * 5 / 4}"
  >
    <rect class="body" width="{@length}" height="46" rx="8"/>
    <path class="windshield" d="M {@length - 8} 7 q 6 16 0 32"/>
    for seat in 0..load.seats {
      <Seat
        load={load}
        seat={seat}
        x={F64(seat / 4 * 9 + 8)}
        y={[8.0, 16.5, 29.5, 38.0][seat % 4]}
        radius={3.0}
      />
    }
  </svg>
}

view Seat(load: Load, seat: Int, x: F64, y: F64, radius: F64) {
  <circle
    class={
      if seat < load.confirmed {
        "seat-yes"
      } else if seat < load.taken {
        "seat-unknown"
      } else {
        "seat-spare"
      }
    }
    cx="{x}"
    cy="{y}"
    r="{radius}"
  />
}
