// The dialogs in which the office ends a repair's visits and corrects why, and the notice of that.
import calls
import locale
import widgets/dialog { Dialog }
import ../../share/ages
import ../../share/causes { Cause }
import ../../share/repair_details { Ending }
import ../../share/visits { Visit }
import ../../src/repairs { RepairEntry }
import ../../src/retiring
import ./fields { Field, FormButtons }
import ./typed { Typed }

pub view EndingDialog(entry: RepairEntry, on.close) {
  live decision = calls.deciding_on(entry)

  <Dialog aria-label="End the visits to this repair" on.close={on.close()}>
    <h2>"End the visits to " <Typed text={entry.details.title}/></h2>
    <p>"This is for work that has failed, or is no longer there. Its ratings go on counting."</p>
    <form
      on.submit={
        await Server.retiring.retire(@decision.seen, form)
        on.close()
      }
    >
      <Field label="Why" name="reason" placeholder="The wall was rebuilt" required autofocus/>
      <CauseField/>
      <FormButtons label="End them" on.cancel={on.close()}/>
    </form>
  </Dialog>
}

pub view CauseDialog(entry: RepairEntry, on.close) {
  live decision = calls.deciding_on(entry)

  <Dialog aria-label="Correct the cause" on.close={on.close()}>
    <h2>"Correct the cause"</h2>
    <p>"The day on which its visits were ended stays as it is."</p>
    <form
      on.submit={
        await Server.retiring.correct_cause(@decision.seen, form)
        on.close()
      }
    >
      <CauseField saved={entry.ending?.cause}/>
      <FormButtons label="Save the cause" on.cancel={on.close()}/>
    </form>
  </Dialog>
}

// A new ending starts with neither chosen, so that no failure slips through as another cause.
view CauseField(saved: Cause? = none) {
  <fieldset>
    <legend>"Cause"</legend>
    for cause in Cause.all {
      <label>
        <input
          type="radio"
          name="cause"
          aria-label={cause.label}
          value={cause.name}
          checked={cause == saved}
          required
        />
        <span class="two-lines">{cause.label} <small>{cause.meaning}</small></span>
      </label>
    }
  </fieldset>
}

pub view EndingNotice(ended: Ending, schedule: List<Visit>) {
  <div class="alert ended" class.danger={ended.cause == :failed}>
    <div>
      <strong>{ended.cause.label}</strong>
      <p>"Its visits were ended on {locale.date(ended.day)}: " <Typed text={ended.reason}/></p>
      if schedule.first_where(visit => visit.outcome == :lost) is some(first) {
        <p>"It counts as lost {ages.describe(first.age).lower_ascii()}, and at every later age."</p>
      }
    </div>
  </div>
}
