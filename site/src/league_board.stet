// One craft's ranking, at an age that the reader chooses, beside a chart of every age.
import ../../share/ages { Age }
import ../../share/league { League }
import ./chart { AgeingChart, Legend, Measure, MeasureSwitch }
import ./ranking_table { RankingTable }

// Until they choose, it shows the first rated age at which the weather has had a say.
pub view LeagueBoard(league: League, edit chosen_age: Age?) {
  live rated_ages = league.rankings.map(ranking => ranking.age)
  live all_ages = league.ages()
  live age: Age = @chosen_age
    else @rated_ages.first_where(it => it > 0)
    else @rated_ages.first()
    else @all_ages.first()
    else 0
  live choices = if @all_ages.has(@age) { @all_ages } else { (@all_ages + [@age]).sorted() }
  var measure = Measure.average
  live lines = chart.lines_of(league, @measure)
  var focus: Text? = none

  <div class="row ages">
    <span class="muted">"Compare at"</span>
    <div class="segmented" role="group" aria-label="Age">
      for choice in @choices {
        <button aria-pressed={choice == @age} on.click={@chosen_age = choice}>
          {ages.label(choice)}
        </button>
      }
    </div>
  </div>
  <div class="board">
    <div class="card stack">
      <h2>"{league.craft.label} {ages.describe(@age).lower_ascii()}"</h2>
      <RankingTable league={league} age={@age}/>
    </div>
    <div class="card stack">
      <h2>"How their work ages"</h2>
      <MeasureSwitch measure={edit @measure}/>
      <AgeingChart
        label="Each workshop's {@measure.label.lower_ascii()} at each age"
        measure={@measure}
        lines={@lines}
        marked_age={@age}
        focus={@focus}
      />
      <Legend lines={@lines} focus={edit @focus}/>
      <small class="muted">{caption(@measure)}</small>
    </div>
  </div>
}

table caption(measure: Measure) -> Str {
  :average    => "Each point averages the repairs that were rated at that age. A line breaks where there were none. A ringed point † has losses, which aren't in its average."
  :share_lost => "Each point is the share lost, of the repairs that were lost or rated at that age. A line breaks where there were none."
}
