// What the office can do to a repair.
import calls
import router
import widgets/dialog { Dialog }
import ../../src/repairs { ListedRepair }
import ../../src/retiring
import ./fields { Field, FormButtons }
import ./strike { StrikeDialog }

pub view RepairButtons(repair: ListedRepair) {
  live decision = calls.deciding_on(repair.entry)
  var is_retiring = false
  var is_striking = false

  <div class="row">
    <a class="button" href="/repairs/{repair.entry.id}/edit">"Edit"</a>
    if repair.entry.retirement is none {
      <button class="ghost" on.click={@is_retiring = true}>"End its visits"</button>
    } else {
      <button class="ghost" on.click={await Server.retiring.resume(@decision.seen)}>
        "Resume its visits"
      </button>
    }
    <button class="ghost" on.click={@is_striking = true}>"Strike out"</button>
    if not repair.is_fixed {
      <button
        class="ghost"
        on.click={
          question = "Delete {repair.entry.details.title}?"
          if await dialog.confirm(question, accept: "Delete the repair", is_destructive: true) {
            await Server.repairs.remove(@decision.seen)
            router.push("/repairs")
          }
        }
      >
        "Delete"
      </button>
    }
    if @is_striking {
      <StrikeDialog entry={repair.entry} on.close={@is_striking = false}/>
    }
    if @is_retiring {
      <Dialog aria-label="End the visits to this repair" on.close={@is_retiring = false}>
        <h2>"End the visits to this repair"</h2>
        <p>
          "This is for work that's been replaced or covered up. Its ratings go on counting. If it has failed, have it rated first, or the rankings won't show that."
        </p>
        <form
          on.submit={
            await Server.retiring.retire(@decision.seen, form)
            @is_retiring = false
          }
        >
          <Field label="Why" name="reason" placeholder="The wall was rebuilt" required autofocus/>
          <FormButtons label="End them" on.cancel={@is_retiring = false}/>
        </form>
      </Dialog>
    }
  </div>
}
