// How one workshop's repairs in one craft have aged, and where that places it at each age.
import ../../share/ages
import ../../share/league { Contender, League }
import ../../share/scores
import ../../src/repairs { ListedRepair }
import ./chart { AgeingChart, Line, Measure, MeasureSwitch, Point }
import ./loss_figures { LossFigures, LossKey, LossMark }

pub view CraftRecord(contender: Contender, league: League, listed: List<ListedRepair>) {
  live in_craft =
    listed.filter(it => it.entry.details.work.craft == league.craft and it.strike is none)
  live is_rated = league.rankings.any(it => league.placing_of(contender.id, it.age) is not none)
  var measure = Measure.average
  live own = chart.lines_of(league, @measure)
    .filter(line => line.id == contender.id)
    .map(line => Line { ..line, name: @measure.label, color: 0 })
  live lines = if @measure == :average { @in_craft.map(line_of) + @own } else { @own }

  <div class="card stack">
    <hgroup>
      <h2>{league.craft.label}</h2>
      <p>
        if @measure == :share_lost {
          "{@in_craft.size.with_noun("repair", "repairs")}. The line is the share lost, of those that were lost or rated at each age."
        } else if not @is_rated {
          "{@in_craft.size.with_noun("repair", "repairs")}, not yet rated."
        } else {
          "{@in_craft.size.with_noun("repair", "repairs")}. Faint lines are single repairs, and the bold line is the average."
        }
      </p>
    </hgroup>
    if @is_rated or not contender.lost.is_empty() {
      <MeasureSwitch measure={edit @measure}/>
      <div class="record">
        <AgeingChart
          label="How its {league.craft.name} repairs have aged"
          measure={@measure}
          lines={@lines}
        />
        <Places contender={contender} league={league}/>
      </div>
    } else if league.ages().any(age => contender.due.has(age)) {
      <Places contender={contender} league={league}/>
    }
  </div>
}

fn line_of(repair: ListedRepair) -> Line {
  points = repair.schedule.filter_map(visit => {
    if visit.outcome is :rated(average) { Point { age: visit.age, value: average } } else { none }
  })

  Line { id: repair.entry.id, name: repair.entry.details.title, color: 0, points, is_faint: true }
}

view Places(contender: Contender, league: League) {
  <div class="stack">
    <ul class="list places">
      for age in league.ages() {
        (placing, tally) = (league.placing_of(contender.id, age), league.tally_of(contender, age))
        if tally.share_lost() is none and tally.due == 0 { continue }
        <li>
          <div>
            <a href="/?craft={league.craft.name}&age={age}">{ages.describe(age)}</a>
            <small>
              if placing is some(placed) {
                "Place {placed.place}"
                if tally.lost > 0 { <LossMark/> }
                " of {league.placings_at(age).size}, on {tally.rated.with_noun("repair", "repairs")}"
              } else {
                "No rating, so no place"
              }
            </small>
            <LossFigures tally={tally}/>
          </div>
          if placing is some(placed) {
            <strong class="number">{scores.in_full(placed.standing.average)}</strong>
          }
        </li>
      }
    </ul>
    if contender.lost.any(age => league.placing_of(contender.id, age) is not none) { <LossKey/> }
  </div>
}
