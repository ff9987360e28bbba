// Scores and visits, drawn as the eight-pointed stars of zellij.
import ../../share/ages
import ../../share/league { Contender, League }
import ../../share/scores { Average }
import ../../share/visits { Outcome, Visit }
import ./loss_figures { LossMark }

pub view Star(average: Average) {
  <span class="star score-{scores.nearest(average)}">{scores.in_short(average)}</span>
}

pub view OutcomeStar(outcome: Outcome) {
  match outcome {
    :rated(average) => <Star average={average}/>
    :due => <span class="star due">"?"</span>
    :missed => <span class="star missed">"–"</span>
    :lost => <span class="star lost">"×"</span>
    :before_recorded => <span class="star before-recorded"></span>
    :to_come => <span class="star to-come"></span>
  }
}

// A repair's whole life at a glance, from new onwards.
pub view VisitStrip(schedule: List<Visit>) {
  <span class="strip">
    for visit in schedule if visit.outcome != :to_come {
      summary = "{ages.describe(visit.age)}: {describe(visit.outcome)}"
      <span role="img" aria-label={summary} data-tip={summary}>
        <OutcomeStar outcome={visit.outcome}/>
      </span>
    }
  </span>
}

// A workshop's averages and losses in one craft, from new up to the oldest age that has either.
pub view AverageStrip(league: League, contender: Contender) {
  live oldest =
    league.ages().last_where(age => league.tally_of(contender, age).share_lost() is not none)

  <span class="strip">
    for age in 0..=(@oldest else 0) {
      average = league.placing_of(contender.id, age)?.standing.average
      tally = league.tally_of(contender, age)
      losses = if tally.lost > 0 and tally.describe_share() is some(share) {
        ", with {share}"
      } else {
        ""
      }
      summary = "{ages.describe(age)}: {average.map(scores.in_full) else "no rating"}{losses}"
      <span role="img" aria-label={summary} data-tip={summary}>
        if average is some(found) {
          <Star average={found}/>
          if tally.lost > 0 { <span class="mark"><LossMark tip={summary}/></span> }
        } else {
          <OutcomeStar outcome={if tally.lost > 0 { :lost } else { :missed }}/>
        }
      </span>
    }
  </span>
}

fn describe(outcome: Outcome) -> Text {
  match outcome {
    :rated(average) => "{scores.in_short(average)} out of 5"
    :due => "visit due"
    :missed => "visit missed"
    :lost => "lost"
    :before_recorded => "before it was recorded"
    :to_come => "visit to come"
  }
}
