// Scores and visits, drawn as the eight-pointed stars of zellij.
import ../../share/ages
import ../../share/scores { Average }
import ../../share/visits { Outcome, Visit }

pub view Star(average: Average) {
  <span class="star score-{scores.nearest(average)}">{scores.in_short(average)}</span>
}

pub view OutcomeStar(outcome: Outcome) {
  match outcome {
    :rated(average) => <Star average={average}/>
    :due => <span class="star due">"?"</span>
    :missed => <span class="star missed">"–"</span>
    :to_come => <span class="star to-come"></span>
  }
}

// A repair's whole life at a glance, from new onwards.
pub view VisitStrip(schedule: List<Visit>) {
  <span class="strip">
    for visit in schedule if visit.outcome != :to_come {
      summary = "{ages.describe(visit.age)}: {describe(visit.outcome)}"
      <span role="img" aria-label={summary} data-tip={summary}>
        <OutcomeStar outcome={visit.outcome}/>
      </span>
    }
  </span>
}

fn describe(outcome: Outcome) -> Text {
  match outcome {
    :rated(average) => "{scores.in_short(average)} out of 5"
    :due => "visit due"
    :missed => "visit missed"
    :to_come => "visit to come"
  }
}
