// How one workshop's repairs in one craft have aged, and where that places it at each age.
import ../../share/ages
import ../../share/league { League }
import ../../share/scores
import ../../src/repairs { ListedRepair }
import ./chart { AgeingChart, Line, Point }

pub view CraftRecord(workshop_id: Text, league: League, listed: List<ListedRepair>) {
  live in_craft =
    listed.filter(it => it.entry.details.work.craft == league.craft and it.strike is none)
  live averages = chart.lines_of(league).filter(line => line.id == workshop_id)
  live lines =
    @in_craft.map(line_of) + @averages.map(line => Line { ..line, name: "Average", color: 0 })

  <div class="card stack">
    <hgroup>
      <h2>{league.craft.label}</h2>
      <p>
        if @averages.is_empty() {
          "{@in_craft.size.with_noun("repair", "repairs")}, not yet rated."
        } else {
          "{@in_craft.size.with_noun("repair", "repairs")}. Faint lines are single repairs, and the bold line is the average."
        }
      </p>
    </hgroup>
    if not @averages.is_empty() {
      <div class="record">
        <AgeingChart label="How its {league.craft.name} repairs have aged" lines={@lines}/>
        <Places workshop_id={workshop_id} league={league}/>
      </div>
    }
  </div>
}

fn line_of(repair: ListedRepair) -> Line {
  points = repair.schedule.filter_map(visit => {
    if visit.outcome is :rated(average) { Point { age: visit.age, average } } else { none }
  })

  Line { id: repair.entry.id, name: repair.entry.details.title, color: 0, points, is_faint: true }
}

view Places(workshop_id: Text, league: League) {
  <ul class="list places">
    for ranking in league.rankings {
      placing = league.placing_of(workshop_id, ranking.age) else continue
      <li>
        <div>
          <a href="/?craft={league.craft.name}&age={ranking.age}">{ages.describe(ranking.age)}</a>
          <small>
            "Place {placing.place} of {ranking.placings.size}, on "
            {placing.standing.repair_count.with_noun("repair", "repairs")}
          </small>
        </div>
        <strong class="number">{scores.in_full(placing.standing.average)}</strong>
      </li>
    }
  </ul>
}
