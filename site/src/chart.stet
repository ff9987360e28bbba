// A chart of scores against age. Places are percentages, so its text keeps its size on a phone.
import ../../share/ages { Age }
import ../../share/league { League }
import ../../share/scores { Average }

pub data Point { key age: Age, average: Average }

// `color` is a number from 0 up, and a faint line is one repair behind its workshop's average.
pub data Line { key id: Text, name: Text, color: Int, points: List<Point>, is_faint: Bool = false }

// A line for each workshop that has been rated. Its color is its place in the list of contenders.
pub fn lines_of(league: League) -> List<Line> {
  // Each point is that workshop's average at that very age, and never an estimate.
  claim every line in result {
    every point in line.points {
      league.placing_of(line.id, point.age)?.standing.average == point.average
    }
  }

  // No average is left out, which would look like a missed visit.
  claim every contender in league.contenders {
    every ranking in league.rankings {
      if league.placing_of(contender.id, ranking.age) is not none {
        any line in result {
          line.id == contender.id and line.points.any(it => it.age == ranking.age)
        }
      }
    }
  }

  var lines = List<Line>()
  for color, contender in league.contenders {
    points = league.rankings.filter_map(ranking => Point {
      age: ranking.age,
      average: (try league.placing_of(contender.id, ranking.age)).standing.average,
    })

    if not points.is_empty() {
      lines.push(Line { id: contender.id, name: contender.name, color, points })
    }
  }

  lines
}

const color_count = 8
const fewest_ages = 3
const most_age_labels = 8

// How far apart two lines that tie are drawn, and how far all of them are spread.
const widest_gap = 1.5
const widest_spread = 7.0

// `marked_age` is shaded, and if a line has the id `focus`, the others fade.
pub view AgeingChart(label: Str, lines: List<Line>, marked_age: Age? = none, focus: Text? = none) {
  live oldest = lines.flat_map(line => line.points.map(point => point.age)).max() else 0
  live age_count = max(fewest_ages, 1 + @oldest)
  live band = 100.0 / F64(@age_count)

  <figure>
    <svg role="img" aria-label={label}>
      if marked_age is some(age) and age < @age_count {
        <rect class="marked" x="{F64(age) * @band}%" y="-5%" width="{@band}%" height="110%" rx="6"/>
      }
      for score in scores.best_first {
        <line class="rule" x1="0" x2="100%" y1="{y_of(score * 100)}%" y2="{y_of(score * 100)}%"/>
        <text class="score" x="-8" y="{y_of(score * 100)}%">"{scores.word(score)} {score}"</text>
      }
      for age in 0..@age_count if age % @age_count.ceil_div(most_age_labels) == 0 {
        <text class="age" x="{x_of(age, @band)}%" y="100%" dy="30">
          if age == 0 { "New" } else { "{age}" }
        </text>
      }
      for line in lines {
        <Trace
          line={line}
          band={@band}
          nudge={nudge(lines, line, @band)}
          is_faded={focus is not none and focus != line.id}
        />
      }
    </svg>
    <figcaption>"Rainy seasons since the repair"</figcaption>
  </figure>
}

// Only neighboring ages are joined, so nothing is drawn over an age that has no rating.
view Trace(line: Line, band: F64, nudge: F64, is_faded: Bool) {
  <g
    class="trace color-{line.color % color_count}"
    class.dashed={line.color >= color_count}
    class.faint={line.is_faint}
    class.faded={is_faded}
  >
    for i, point in line.points key point.age {
      (x, y) = (x_of(point.age, band) + nudge, y_of(point.average))
      if line.points.get(i + 1) is some(next) and next.age == point.age + 1 {
        <line x1="{x}%" y1="{y}%" x2="{x + band}%" y2="{y_of(next.average)}%"/>
      }
      <circle
        cx="{x}%"
        cy="{y}%"
        r={if line.is_faint { 3 } else { 5 }}
        data-tip={tip(line, point)}
      />
    }
  </g>
}

// Moves each bold line a little to one side, so that workshops which tie don't hide each other.
// Together they take up half of an age's band at most, so none strays over another age.
fn nudge(lines: [Line], line: Line, band: F64) -> F64 {
  bold = lines.filter(it => not it.is_faint)
  position = bold.find_where(it => it.id == line.id) else return 0.0
  gap = min(widest_gap, min(widest_spread, band / 2.0) / F64(bold.size))
  (F64(position) - F64(bold.size - 1) / 2.0) * gap
}

fn x_of(age: Age, band: F64) -> F64 { (F64(age) + 0.5) * band }
fn y_of(average: Average) -> F64 { F64(500 - average) / 4.0 }

fn tip(line: Line, point: Point) -> Text {
  "{line.name}: {scores.in_full(point.average)} {ages.describe(point.age).lower_ascii()}"
}

// A sample of a line, to put beside its name.
pub view Swatch(color: Int) {
  <span class="swatch color-{color % color_count}" class.dashed={color >= color_count}></span>
}

// Names the lines. Pointing at a name, or tabbing to it, picks out its line.
pub view Legend(lines: List<Line>, edit focus: Text?) {
  <ul class="legend">
    for line in lines {
      <li
        tabindex="0"
        on.pointerenter={@focus = line.id}
        on.pointerleave={@focus = none}
        on.focus={@focus = line.id}
        on.blur={@focus = none}
      >
        <Swatch color={line.color}/>
        {line.name}
      </li>
    }
  </ul>
}
