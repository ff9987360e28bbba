// The first screen, which ranks the workshops of a craft at one age.
import icons { Icon }
import widgets/tabs
import ../../share/ages { Age }
import ../../share/crafts { Craft }
import ../../share/league { League }
import ../../src/account
import ../../src/rankings
import ./first_steps { FirstSteps }
import ./layout { Shell }
import ./league_board { LeagueBoard }

view RankingsScreen(edit craft: Craft? = none, edit age: Age? = none) at "/" in Shell {
  live me = await Server.account.me()
  live leagues = await Server.rankings.leagues()

  <title>"Rankings"</title>
  <header>
    <hgroup>
      <h1>"Rankings"</h1><p>"Workshops are only compared on repairs of the same age."</p>
    </hgroup>
    <a class="button" href="/guide"><Icon name={icons.book_open}/>"How it works"</a>
  </header>
  if @leagues.all(league => league.ages().is_empty()) {
    <FirstSteps role={@me.role}/>
  } else {
    <CraftTabs leagues={@leagues} craft={edit @craft} age={edit @age}/>
  }
}

view CraftTabs(leagues: List<League>, edit craft: Craft?, edit age: Age?) {
  live shown = @craft else first_craft(leagues)

  <tabs.Tabs
    id="crafts"
    aria-label="Craft"
    items={Craft.all}
    selected={@shown}
    on.select={@craft = value}
  >
    view label(item) { {item.label} <i class="muted">{item.local_name}</i> }
  </tabs.Tabs>
  <tabs.Panel id="crafts" class="stack">
    for league in leagues if league.craft == @shown {
      if league.ages().is_empty() {
        <p class="empty">"No {league.craft.name} repair has been rated yet."</p>
      } else {
        <LeagueBoard league={league} chosen_age={edit @age}/>
      }
    }
  </tabs.Panel>
}

// The first craft that has a ranking. A head can only open their own workshop, so they get a craft
// that it works in, if there is one.
fn first_craft(leagues: [League]) -> Craft {
  ranked = leagues.filter(league => not league.ages().is_empty())
  own = ranked.filter(league => league.contenders.any(it => it.may_open))
  own.first()?.craft else ranked.first()?.craft else :plaster
}
