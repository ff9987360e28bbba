// The dialog in which the office strikes out a repair, and the mark that it then carries.
import calls
import locale
import widgets/dialog { Dialog }
import ../../src/repairs { RepairEntry, ListedStrike }
import ./fields { LongField }
import ./typed { Typed }

pub view StrikeDialog(entry: RepairEntry, on.close) {
  live decision = calls.deciding_on(entry)

  <Dialog aria-label="Strike out this repair" on.close={on.close()}>
    <h2>"Strike out " <Typed text={entry.details.title}/> "?"</h2>
    <p>
      "This is for a record that's wrong, and it can't be undone. The repair will count in no ranking and have no more visits. Architects and its workshop will still see it, with your name and your reason."
    </p>
    <form
      on.submit={
        await Server.repairs.strike_out(@decision.seen, form)
        on.close()
      }
    >
      <LongField label="Why" name="reason" placeholder="Wrong commissioner" required autofocus/>
      <footer>
        <button class="danger">"Strike it out for good"</button>
        <button type="button" on.click={on.close()}>"Cancel"</button>
      </footer>
    </form>
  </Dialog>
}

pub view StrikeNotice(strike: ListedStrike) {
  <div class="alert danger struck">
    <div>
      <strong>"Struck out on {locale.date(strike.day)} by " <Typed text={strike.by}/></strong>
      <p class="prose" dir="auto">{strike.reason}</p>
      <p>"This repair and its reviews count in no ranking, and can't be changed."</p>
    </div>
  </div>
}
