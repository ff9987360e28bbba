// Every workshop in the register.
import icons { Icon }
import ../../src/account
import ../../src/workshops { ListedWorkshop }
import ./layout { Shell }
import ./workshop_form { NewWorkshopDialog }

view WorkshopsScreen() at "/workshops" in Shell {
  live me = await Server.account.me()
  live listed = await Server.workshops.list()
  var is_adding = false

  <title>"Workshops"</title>
  <header>
    <hgroup><h1>"Workshops"</h1><p>"The hands behind each repair."</p></hgroup>
    if @me.role == :office {
      <button class="primary" on.click={@is_adding = true}>
        <Icon name={icons.plus}/>
        "Add a workshop"
      </button>
    }
  </header>
  if @listed.is_empty() { <p class="empty">"No workshops have been recorded yet."</p> }
  <ul class="cards">
    for workshop in @listed { <WorkshopCard workshop={workshop}/> }
  </ul>
  if @is_adding { <NewWorkshopDialog on.close={@is_adding = false}/> }
}

view WorkshopCard(workshop: ListedWorkshop) {
  <li class="card">
    <h2><a href="/workshops/{workshop.id}">{workshop.profile.name}</a></h2>
    <p class="muted">{whereabouts(workshop)}</p>
  </li>
}

pub fn whereabouts(workshop: ListedWorkshop) -> Text {
  quarter = workshop.profile.quarter
  if workshop.heads.is_empty() { quarter } else { "{quarter} · {workshop.heads.join(", ")}" }
}
