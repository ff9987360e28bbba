// The screen on which the office records the replacement for a failed repair.
import calls
import drafts
import editing { Draft }
import router
import ../../share/failed_repair { FailedRepair }
import ../../src/repairs
import ../../src/replacements { Replacement }
import ../../src/workshops
import ./layout { Shell }
import ./repair_fields { DraftButtons, ReplacementFields }
import ./typed { Typed }

view ReplacementScreen(id: Text) at "/repairs/{id}/replace" in Shell {
  live failed = await Server.repairs.get(id)
  live register = await Server.workshops.list()
  live commissioners = await Server.repairs.commissioners()
  live old_details = @failed.entry.details
  live decision = calls.deciding_on(FailedRepair(id, @old_details, @failed.entry.ending))
  var draft = Draft<Replacement>.blank().preset((edit new) => {
    new.title.set(@old_details.title)
    new.building.set(@old_details.building)
    new.work.craft.set(@old_details.work.craft)
  })

  <title>"Record a replacement"</title>
  <header>
    <hgroup>
      <h1>"Record a replacement"</h1>
      <p>
        "It replaces " <Typed text={@old_details.title}/> " (" <Typed text={@failed.workshop}/>
        "). It's a new repair, aged from its own finish date, and the old one's losses go on counting."
      </p>
    </hgroup>
  </header>
  <form
    class="card repair-form"
    edits={edit @draft}
    key={id}
    on.submit={
      new_id = await Server.replacements.add(@decision.seen, form)
      form.reset()
      router.push("/repairs/{new_id}")
    }
  >
    <ReplacementFields
      draft={edit @draft}
      register={@register}
      commissioners={@commissioners}
      old_quarter={@old_details.quarter}
    />
    <drafts.Autosave name="replacement"/>
    <DraftButtons on.cancel={router.push("/repairs/{id}")}/>
  </form>
}
