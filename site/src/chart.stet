// A chart of scores, or of losses, against age. Places are percentages, so its text keeps its size
// on a phone.
import ../../share/ages { Age }
import ../../share/direction { isolated }
import ../../share/league { Contender, League }
import ../../share/losses { Tally }
import ../../share/scores
import ./typed { Typed }

// What a chart shows. An average is in hundredths, and a share is in percent.
pub table Measure | label: Str   | bottom: Int | top: Int {
  average         | "Average"    | 100         | 500
  share_lost      | "Share lost" | 0           | 100
}

// A single repair's point has no tally.
pub data Point { key age: Age, value: Int, tally: Tally? = none }

// `color` is a number from 0 up, and a faint line is one repair behind its workshop's average.
pub data Line { key id: Text, name: Text, color: Int, points: List<Point>, is_faint: Bool = false }

// A line for each workshop that has anything to show. Its color is its place in the list of
// contenders.
pub fn lines_of(league: League, measure: Measure) -> List<Line> {
  // Each point is that workshop's figure at that very age, and never an estimate.
  claim every line in result {
    league.contenders.get(line.color) is some(contender)
      and contender.id == line.id
      and every point in line.points {
        figure_of(league, contender, point.age, measure) == point.value
          and point.tally == league.tally_of(contender, point.age)
      }
  }

  // No figure is left out, which would look like a missed visit.
  claim every contender in league.contenders {
    every age in league.ages() {
      if figure_of(league, contender, age, measure) is not none {
        any line in result {
          line.id == contender.id and line.points.any(it => it.age == age)
        }
      }
    }
  }

  all_ages = league.ages()
  var lines = List<Line>()
  for color, contender in league.contenders {
    points = all_ages.filter_map(age => Point {
      age,
      value: try figure_of(league, contender, age, measure),
      tally: league.tally_of(contender, age),
    })

    if not points.is_empty() {
      lines.push(Line { id: contender.id, name: contender.name, color, points })
    }
  }

  lines
}

fn figure_of(league: League, contender: Contender, age: Age, measure: Measure) -> Int? {
  // A loss is never drawn as a score.
  claim if measure == :average {
    result == league.placing_of(contender.id, age)?.standing.average
  }

  claim if measure == :share_lost { result == league.tally_of(contender, age).share_lost() }

  match measure {
    :average => (try league.placing_of(contender.id, age)).standing.average
    :share_lost => try league.tally_of(contender, age).share_lost()
  }
}

const color_count = 8
const fewest_ages = 3
const most_age_labels = 8

// How far apart two lines that tie are drawn, and how far all of them are spread.
const widest_gap = 1.5
const widest_spread = 7.0

// `marked_age` is shaded, and if a line has the id `focus`, the others fade.
pub view AgeingChart(
  label: Str,
  measure: Measure,
  lines: List<Line>,
  marked_age: Age? = none,
  focus: Text? = none,
) {
  live oldest = lines.flat_map(line => line.points.map(point => point.age)).max() else 0
  live age_count = max(fewest_ages, 1 + @oldest)
  live band = 100.0 / F64(@age_count)

  <figure>
    <svg role="img" aria-label={label}>
      if marked_age is some(age) and age < @age_count {
        <rect class="marked" x="{F64(age) * @band}%" y="-5%" width="{@band}%" height="110%" rx="6"/>
      }
      for (value, words) in rules_of(measure) key words {
        y = y_of(value, measure)
        <line class="rule" x1="0" x2="100%" y1="{y}%" y2="{y}%"/>
        <text class="score" x="-8" y="{y}%">{words}</text>
      }
      for age in 0..@age_count if age % @age_count.ceil_div(most_age_labels) == 0 {
        <text class="age" x="{x_of(age, @band)}%" y="100%" dy="30">
          if age == 0 { "New" } else { "{age}" }
        </text>
      }
      for line in lines {
        <Trace
          line={line}
          measure={measure}
          band={@band}
          nudge={nudge(lines, line, @band)}
          is_faded={focus is not none and focus != line.id}
        />
      }
    </svg>
    <figcaption>"Rainy seasons since the repair"</figcaption>
  </figure>
}

// The value and the label of each rule across the chart.
fn rules_of(measure: Measure) -> List<(Int, Text)> {
  match measure {
    :average => scores.best_first.map(score => (score * 100, "{scores.word(score)} {score}"))
    :share_lost => [100, 75, 50, 25, 0].map(percent => (percent, "{percent}%"))
  }
}

// Only neighboring ages are joined, so nothing is drawn over an age that has no figure.
view Trace(line: Line, measure: Measure, band: F64, nudge: F64, is_faded: Bool) {
  <g
    class="trace color-{line.color % color_count}"
    class.dashed={line.color >= color_count}
    class.faint={line.is_faint}
    class.faded={is_faded}
  >
    for i, point in line.points key point.age {
      (x, y) = (x_of(point.age, band) + nudge, y_of(point.value, measure))
      if line.points.get(i + 1) is some(next) and next.age == point.age + 1 {
        <line x1="{x}%" y1="{y}%" x2="{x + band}%" y2="{y_of(next.value, measure)}%"/>
      }
      if measure == :average and (point.tally?.lost else 0) > 0 {
        <circle class="ring" cx="{x}%" cy="{y}%" r="9"/>
        <text class="dagger" x="{x}%" y="{y}%" dx="11" dy="-5">"†"</text>
      }
      <circle
        cx="{x}%"
        cy="{y}%"
        r={if line.is_faint { 3 } else { 5 }}
        data-tip={tip(line, point, measure)}
      />
    }
  </g>
}

// Moves each bold line a little to one side, so that workshops which tie don't hide each other.
// Together they take up half of an age's band at most, so none strays over another age.
fn nudge(lines: [Line], line: Line, band: F64) -> F64 {
  bold = lines.filter(it => not it.is_faint)
  position = bold.find_where(it => it.id == line.id) else return 0.0
  gap = min(widest_gap, min(widest_spread, band / 2.0) / F64(bold.size))
  (F64(position) - F64(bold.size - 1) / 2.0) * gap
}

fn x_of(age: Age, band: F64) -> F64 { (F64(age) + 0.5) * band }

fn y_of(value: Int, measure: Measure) -> F64 {
  F64((measure.top - value) * 100) / F64(measure.top - measure.bottom)
}

fn tip(line: Line, point: Point, measure: Measure) -> Text {
  (when, share) = (ages.describe(point.age).lower_ascii(), point.tally?.describe_share() else "")
  name = isolated(line.name)
  if measure == :share_lost { return "{name}: {share} {when}" }
  average = "{name}: {scores.in_full(point.value)} {when}"
  if (point.tally?.lost else 0) > 0 { "{average}, with {share}" } else { average }
}

pub view MeasureSwitch(edit measure: Measure) {
  <div class="segmented" role="group" aria-label="Chart">
    for choice in Measure.all {
      <button aria-pressed={choice == @measure} on.click={@measure = choice}>{choice.label}</button>
    }
  </div>
}

// A sample of a line, to put beside its name.
pub view Swatch(color: Int) {
  <span class="swatch color-{color % color_count}" class.dashed={color >= color_count}></span>
}

// Names the lines. Pointing at a name, or tabbing to it, picks out its line.
pub view Legend(lines: List<Line>, edit focus: Text?) {
  <ul class="legend">
    for line in lines {
      <li
        tabindex="0"
        on.pointerenter={@focus = line.id}
        on.pointerleave={@focus = none}
        on.focus={@focus = line.id}
        on.blur={@focus = none}
      >
        <Swatch color={line.color}/>
        <Typed text={line.name}/>
      </li>
    }
  </ul>
}
