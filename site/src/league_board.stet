// One craft's ranking, at an age that the reader chooses.
import ../../share/ages { Age }
import ../../share/league { League }
import ./ranking_table { RankingTable }

// Until they choose, it shows the first age at which the weather has had a say.
pub view LeagueBoard(league: League, edit chosen_age: Age?) {
  live rated_ages = league.rankings.map(ranking => ranking.age)
  live age: Age = @chosen_age else @rated_ages.first_where(it => it > 0) else 0
  live choices = if @rated_ages.has(@age) { @rated_ages } else { (@rated_ages + [@age]).sorted() }

  <div class="row ages">
    <span class="muted">"Compare at"</span>
    <div class="segmented" role="group" aria-label="Age">
      for choice in @choices {
        <button aria-pressed={choice == @age} on.click={@chosen_age = choice}>
          {ages.label(choice)}
        </button>
      }
    </div>
  </div>
  <div class="board">
    <div class="card stack">
      <h2>"{league.craft.label} {ages.describe(@age).lower_ascii()}"</h2>
      <RankingTable league={league} age={@age}/>
    </div>
  </div>
}
