// What the office can do to a repair.
import calls
import router
import widgets/dialog
import ../../share/direction { isolated }
import ../../src/repairs { ListedRepair }
import ../../src/retiring
import ./ending { CauseDialog, EndingDialog }
import ./strike { StrikeDialog }

pub view RepairButtons(repair: ListedRepair, is_replaced: Bool) {
  live decision = calls.deciding_on(repair.entry)
  var is_ending = false
  var is_correcting = false
  var is_striking = false

  <div class="row">
    <a class="button" href="/repairs/{repair.entry.id}/edit">"Edit"</a>
    if repair.entry.ending is none {
      <button class="ghost" on.click={@is_ending = true}>"End its visits"</button>
    } else if not is_replaced {
      if repair.entry.ending?.cause == :failed {
        <a class="button" href="/repairs/{repair.entry.id}/replace">"Record its replacement"</a>
      }
      <button class="ghost" on.click={@is_correcting = true}>"Correct the cause"</button>
      <button class="ghost" on.click={await Server.retiring.resume(@decision.seen)}>
        "Resume its visits"
      </button>
    }
    <button class="ghost" on.click={@is_striking = true}>"Strike out"</button>
    if not repair.is_fixed {
      <button
        class="ghost"
        on.click={
          question = "Delete {isolated(repair.entry.details.title)}?"
          if await dialog.confirm(question, accept: "Delete the repair", is_destructive: true) {
            await Server.repairs.remove(@decision.seen)
            router.push("/repairs")
          }
        }
      >
        "Delete"
      </button>
    }
    if @is_striking {
      <StrikeDialog entry={repair.entry} on.close={@is_striking = false}/>
    }
    if @is_ending {
      <EndingDialog entry={repair.entry} on.close={@is_ending = false}/>
    }
    if @is_correcting {
      <CauseDialog entry={repair.entry} on.close={@is_correcting = false}/>
    }
  </div>
}
