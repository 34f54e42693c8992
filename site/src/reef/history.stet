// The logbook, as a chart and a table.
import fields
import extra/data_table
import ../game
import ../rules/logbook { Entry }
import ../rules/season { last_day }

data Row {
  day: Int,
  reputation: Int,
  health: Int,
  spotless: Int,
  unfinished: Int,
  nibbled: Int,
  went_elsewhere: Int,
  eaten: Int,
}

pub Row is fields.Fields

fn row_of(entry: Entry) -> Row {
  Entry { day, reputation, spotless, unfinished, nibbled, went_elsewhere, eaten, .. } = entry
  Row {
    day,
    reputation,
    health: entry.reef_health(),
    spotless,
    unfinished,
    nibbled,
    went_elsewhere,
    eaten,
  }
}

const headings: List<(Text, Text)> = [
  ("day", "Day"),
  ("reputation", "Reputation"),
  ("health", "Health"),
  ("spotless", "Spotless"),
  ("unfinished", "Unfinished"),
  ("nibbled", "Nibbled"),
  ("went_elsewhere", "Elsewhere"),
  ("eaten", "Eaten"),
]

pub view History() {
  live rows = game.season.logbook.map(row_of)
  live columns = headings.map(((field, label)) => data_table.column(field, label, numeric: true))
  live table = data_table.table(@rows, row => "{row.day}", @columns)

  if @rows.is_empty() {
    <p class="panel muted">"The first entry will be written at dusk."</p>
  } else {
    <div class="history">
      <Chart rows={@rows}/>
      <div class="panel ledger">
        <data_table.Table table={@table} label="The logbook" cards={false}/>
      </div>
    </div>
  }
}

fn x_of(day: Int) -> Int { day * 40 }

// A save's logbook is taken as written, so a reputation may be any Int at all.
fn y_of(amount: Int) -> F64 { 215.0 - F64(amount) * 2.0 }

view Chart(rows: [Row]) {
  <figure class="panel">
    <figcaption>
      <span class="reputation">"● Reputation"</span>
      <span class="health">"● The regulars' average health"</span>
    </figcaption>
    <svg viewBox="0 0 420 245" role="img" aria-label="Reputation and health, by day">
      for amount in 0..=100 by 25 {
        <path class="rule" d="M32 {y_of(amount)}H412"/>
        <text x="15" y={y_of(amount) + 4.0}>{amount}</text>
      }
      for day in 1..=last_day {
        <text x={x_of(day)} y="236">
          if day == 1 { "Day 1" } else { "{day}" }
        </text>
      }
      <g class="health"><Series points={rows.map(row => (x_of(row.day), y_of(row.health)))}/></g>
      <g class="reputation">
        <Series points={rows.map(row => (x_of(row.day), y_of(row.reputation)))}/>
      </g>
    </svg>
  </figure>
}

view Series(points: [(Int, F64)]) {
  <polyline points={points.map(((x, y)) => "{x},{y}").join(" ")}/>
  for (x, y) in points key x { <circle cx={x} cy={y} r="4"/> }
}
