// Every workshop in the register.
import icons { Icon }
import ../../share/league { League }
import ../../src/account
import ../../src/rankings
import ../../src/workshops { ListedWorkshop }
import ./layout { Shell }
import ./stars { AverageStrip }
import ./typed { Typed }
import ./workshop_form { NewWorkshopDialog }

view WorkshopsScreen() at "/workshops" in Shell {
  live me = await Server.account.me()
  live listed = await Server.workshops.list()
  live leagues = await Server.rankings.leagues()
  var is_adding = false

  <title>"Workshops"</title>
  <header>
    <hgroup>
      <h1>"Workshops"</h1>
      <p>
        "Each star is a workshop's average at one age, from new onwards. † marks an age with losses, and × one with only losses."
      </p>
    </hgroup>
    if @me.role == :office {
      <button class="primary" on.click={@is_adding = true}>
        <Icon name={icons.plus}/>
        "Add a workshop"
      </button>
    }
  </header>
  if @listed.is_empty() {
    <p class="empty">
      if @me.role == :head {
        "The office hasn't said which workshop you head yet."
      } else {
        "No workshops have been recorded yet."
      }
    </p>
  }
  <ul class="cards">
    for workshop in @listed { <WorkshopCard workshop={workshop} leagues={@leagues}/> }
  </ul>
  if @is_adding { <NewWorkshopDialog on.close={@is_adding = false}/> }
}

view WorkshopCard(workshop: ListedWorkshop, leagues: List<League>) {
  <li class="card">
    <h2><a href="/workshops/{workshop.id}"><Typed text={workshop.profile.name}/></a></h2>
    <p class="muted"><Whereabouts workshop={workshop}/></p>
    for league in leagues {
      contender = league.contenders.first_where(it => it.id == workshop.id) else continue
      <div class="craft">
        <span>{league.craft.label}</span> <AverageStrip league={league} contender={contender}/>
      </div>
    }
  </li>
}

pub view Whereabouts(workshop: ListedWorkshop) {
  <Typed text={workshop.profile.quarter}/>
  for i, head in workshop.heads key i {
    if i == 0 { " · " } else { ", " }
    <Typed text={head}/>
  }
}
