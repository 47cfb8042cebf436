// The seven nights on a line. An arc runs from the night that a memory is spoken to the night that
// it must come true: yours forward above the line, and hers backward below it.
import ../ledger { Entry }
import ../nights { Night, Person, night_count }

pub view Chart(night: Night, entries: [Entry]) {
  <svg
    class="chart"
    viewBox="0 -74 640 148"
    role="img"
    aria-label="The promises that are listed below, as arcs between the seven nights"
  >
    <path class="axis" d="M{x_of(1)} 0 H{x_of(night_count)}"/>
    <text class="legend by-you" x="0" y="-4">"YOU →"</text>
    <text class="legend by-her" x="640" y="12" text-anchor="end">"← EVE"</text>
    for entry in entries { <Arc entry={entry}/> }
    for stop in 1..=night_count {
      <g class="stop" class.current={stop == night} transform="translate({x_of(stop)} 0)">
        <circle r="17"/>
        <text class="by-you" y="-3">"{stop}"</text>
        <text class="by-her" y="11">"{Person.her.count_of(stop)}"</text>
      </g>
    }
  </svg>
}

// Her arcs are yours given half a turn, so each is laid out by its debtor's own count of nights.
view Arc(entry: Entry) {
  debtor = entry.obligation.debtor
  from = x_of(debtor.count_of(entry.obligation.said_on)) + 6
  to = x_of(debtor.count_of(entry.obligation.memory.night)) - 6
  peak = -38 - (to - from) / 10

  <g
    class="arc by-{debtor.name} {entry.standing.name}"
    transform="rotate({if debtor == :you { 0 } else { 180 }} {x_of(4)} 0)"
  >
    <path class="shaft" d="M{from} -18 C{from + 20} {peak} {to - 20} {peak} {to} -21"/>
    <circle cx={to} cy="-21" r="3.5"/>
  </g>
}

fn x_of(night: Night) -> Int { night * 80 }
