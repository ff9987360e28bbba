// The dialog in which the office chooses to keep watching a repair, and the notes that it leaves.
import calls
import locale
import widgets/dialog { Dialog }
import ../../src/attention { Concern, ListedNote }
import ./fields { FormButtons, LongField }
import ./typed { Typed }

pub view WatchDialog(concern: Concern, on.close) {
  live decision = calls.deciding_on(concern)

  <Dialog aria-label="Keep watching this repair" on.close={on.close()}>
    <h2>"Keep watching " <Typed text={concern.entry.details.title}/></h2>
    <p>
      "It leaves this list until it gets a lower score at this age, or a 1 or 2 at a later one. Architects and its workshop will see your note, with your name."
    </p>
    <form
      on.submit={
        await Server.attention.watch(@decision.seen, form)
        on.close()
      }
    >
      <LongField label="Note" name="note" placeholder="The crack hasn't grown" required autofocus/>
      <FormButtons label="Save the note" on.cancel={on.close()}/>
    </form>
  </Dialog>
}

pub view WatchNotes(notes: List<ListedNote>) {
  <section class="notes">
    <h2>"The office's notes"</h2>
    <ul class="list">
      for i, note in notes key i {
        <li>
          <div>
            <p class="prose" dir="auto">{note.words}</p>
            <small>
              <Typed text={note.by}/> " chose to keep watching on {locale.date(note.day)}"
            </small>
          </div>
        </li>
      }
    </ul>
  </section>
}
