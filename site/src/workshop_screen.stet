// One workshop, how its work has aged in each craft, and its repairs.
import calls
import router
import widgets/dialog
import ../../share/direction { isolated }
import ../../src/account
import ../../src/rankings
import ../../src/repairs
import ../../src/workshops { ListedWorkshop }
import ./craft_record { CraftRecord }
import ./layout { Shell }
import ./repairs_table { RepairsTable }
import ./typed { Typed }
import ./workshop_form { EditWorkshopDialog }
import ./workshops_screen { Whereabouts }

view WorkshopScreen(id: Text) at "/workshops/{id}" in Shell {
  live me = await Server.account.me()
  live workshop = await Server.workshops.get(id)
  live listed = await Server.repairs.by_workshop(id)
  live leagues = await Server.rankings.leagues()
  live profile = @workshop.profile

  <title>{@profile.name}</title>
  <header>
    <hgroup>
      <h1><Typed text={@profile.name}/></h1><p><Whereabouts workshop={@workshop}/></p>
    </hgroup>
    if @me.role == :office {
      <OfficeButtons workshop={@workshop} may_delete={@listed.is_empty()}/>
    }
  </header>
  if not @profile.notes.is_blank() { <p class="prose" dir="auto">{@profile.notes}</p> }
  for league in @leagues {
    contender = league.contenders.first_where(it => it.id == id) else continue
    <CraftRecord contender={contender} league={league} listed={@listed}/>
  }
  <section>
    <h2>"Its repairs"</h2>
    <RepairsTable listed={@listed} shows_workshop={false}/>
  </section>
}

view OfficeButtons(workshop: ListedWorkshop, may_delete: Bool) {
  live decision = calls.deciding_on(workshop)
  var is_editing = false

  <div class="row">
    <button on.click={@is_editing = true}>"Edit"</button>
    if may_delete {
      <button
        class="ghost"
        on.click={
          question = "Delete {isolated(workshop.profile.name)}?"
          if await dialog.confirm(question, accept: "Delete the workshop", is_destructive: true) {
            await Server.workshops.remove(@decision.seen)
            router.push("/workshops")
          }
        }
      >
        "Delete"
      </button>
    }
    if @is_editing {
      <EditWorkshopDialog
        id={workshop.id}
        profile={workshop.profile}
        on.close={@is_editing = false}
      />
    }
  </div>
}
