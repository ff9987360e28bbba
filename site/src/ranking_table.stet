// The workshops of one craft in order, at one age.
import fields
import extra/data_table
import ../../share/ages { Age }
import ../../share/league { Contender, League }
import ../../share/losses { Tally }
import ../../share/ranking { Placing, enough_repairs }
import ../../share/scores
import ./chart { Swatch }
import ./loss_figures { LossFigures, LossKey, LossMark }
import ./typed { Typed }

data RankingRow { contender: Contender, color: Int, placing: Placing, is_tied: Bool, tally: Tally }

RankingRow is fields.Fields

fn rows_for(league: League, age: Age) -> List<RankingRow> {
  placings = league.placings_at(age)
  placings.map(placing => {
    color = league.contenders.find_where(it => it.id == placing.standing.workshop_id)
      else panic("every workshop that's ranked is a contender")
    is_tied = placings.count(other => other.place == placing.place) > 1
    contender = league.contenders[color]
    RankingRow { contender, color, placing, is_tied, tally: league.tally_of(contender, age) }
  })
}

const columns = [
  data_table.column("place", "Place", width: 72, has_data: false),
  data_table.column("workshop", "Workshop", cell_class: "wrap", has_data: false),
  data_table.column("average", "Average", numeric: true, has_data: false),
]

const one_page = data_table.Query { page_size: 1_000 }

pub view RankingTable(league: League, age: Age) {
  live rows = rows_for(league, age)
  live table = data_table.table(@rows, row => row.contender.id, columns, one_page)
  live unranked = league.contenders.filter(it => league.placing_of(it.id, age) is none)

  <data_table.Table
    table={@table}
    label="Ranking"
    empty="Nothing has been rated at this age."
    cards={false}
  >
    view cell(row, field) {
      match field {
        "place" => <span class="place">
          <span>
            if row.is_tied { "=" } "{row.placing.place}"
            if row.tally.lost > 0 { <LossMark/> }
          </span>
          <Swatch color={row.color}/>
        </span>
        "workshop" => <WorkshopCell row={row} age={age}/>
        else => <span class="average">{scores.in_full(row.placing.standing.average)}</span>
      }
    }
  </data_table.Table>
  if @rows.any(row => row.tally.lost > 0) { <LossKey/> }
  if not @unranked.is_empty() {
    <div class="unranked">
      <h3>"No rating at this age, so no place"</h3>
      <ul>
        for contender in @unranked {
          <li class="two-lines">
            <WorkshopName contender={contender}/>
            if missed_visits(contender, age) is some(missed) {
              <small class="missed">{missed}</small>
            }
            <LossFigures tally={league.tally_of(contender, age)}/>
          </li>
        }
      </ul>
    </div>
  }
}

view WorkshopCell(row: RankingRow, age: Age) {
  live repair_count = row.placing.standing.repair_count

  <div class="two-lines">
    <WorkshopName contender={row.contender}/>
    <small>
      <span class.few={@repair_count < enough_repairs}>
        if @repair_count < enough_repairs { "Only " }
        "{@repair_count.with_noun("repair", "repairs")} rated"
      </span>
      if missed_visits(row.contender, age) is some(missed) {
        " · " <span class="missed">{missed}</span>
      }
    </small>
    <LossFigures tally={row.tally}/>
  </div>
}

view WorkshopName(contender: Contender) {
  if contender.may_open {
    <a class="name" href="/workshops/{contender.id}"><Typed text={contender.name}/></a>
  } else {
    <span class="name"><Typed text={contender.name}/></span>
  }
}

fn missed_visits(contender: Contender, age: Age) -> Text? {
  count = contender.missed.count(missed => missed == age)
  if count == 0 { none } else { "{count.with_noun("visit", "visits")} missed" }
}
