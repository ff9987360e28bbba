// One workshop.
import calls
import router
import widgets/dialog
import ../../src/account
import ../../src/workshops { ListedWorkshop }
import ./layout { Shell }
import ./workshop_form { EditWorkshopDialog }
import ./workshops_screen { whereabouts }

view WorkshopScreen(id: Text) at "/workshops/{id}" in Shell {
  live me = await Server.account.me()
  live workshop = await Server.workshops.get(id)
  live profile = @workshop.profile

  <title>{@profile.name}</title>
  <header>
    <hgroup><h1>{@profile.name}</h1><p>{whereabouts(@workshop)}</p></hgroup>
    if @me.role == :office { <OfficeButtons workshop={@workshop}/> }
  </header>
  if not @profile.notes.is_blank() { <p class="prose" dir="auto">{@profile.notes}</p> }
}

view OfficeButtons(workshop: ListedWorkshop) {
  live decision = calls.deciding_on(workshop)
  var is_editing = false

  <div class="row">
    <button on.click={@is_editing = true}>"Edit"</button>
    <button
      class="ghost"
      on.click={
        question = "Delete {workshop.profile.name}?"
        if await dialog.confirm(question, accept: "Delete the workshop", is_destructive: true) {
          await Server.workshops.remove(@decision.seen)
          router.push("/workshops")
        }
      }
    >
      "Delete"
    </button>
    if @is_editing {
      <EditWorkshopDialog
        id={workshop.id}
        profile={workshop.profile}
        on.close={@is_editing = false}
      />
    }
  </div>
}
