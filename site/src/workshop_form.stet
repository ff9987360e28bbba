// The dialogs in which the office adds a workshop and edits one.
import editing { Draft }
import router
import widgets/dialog { Dialog }
import ../../src/records { Profile }
import ../../src/workshops
import ./fields { Field, FormButtons, LongField }
import ./quarter_forms { QuarterField }

pub view NewWorkshopDialog(on.close) {
  var draft = Draft<Profile>.blank()

  <Dialog aria-label="New workshop" on.close={on.close()}>
    <h2>"New workshop"</h2>
    <form
      edits={edit @draft}
      key={1}
      on.submit={
        id = await Server.workshops.add(form)
        form.reset()
        router.push("/workshops/{id}")
      }
    >
      <WorkshopFields workshop={edit @draft}/>
      <FormButtons label="Save" on.cancel={on.close()}/>
    </form>
  </Dialog>
}

pub view EditWorkshopDialog(id: Text, profile: Profile, on.close) {
  var draft = Draft.of(profile)

  <Dialog aria-label="Edit the workshop" on.close={on.close()}>
    <h2>"Edit the workshop"</h2>
    <form
      edits={edit @draft}
      key={id}
      on.submit={
        await Server.workshops.update(id, form)
        on.close()
      }
    >
      <WorkshopFields workshop={edit @draft}/>
      <FormButtons label="Save" on.cancel={on.close()}/>
    </form>
  </Dialog>
}

view WorkshopFields(edit workshop: Draft<Profile>) {
  <Field label="Name" value={edit @workshop.name} required autofocus/>
  <QuarterField quarter={edit @workshop.quarter}/>
  <LongField label="About the workshop (optional)" value={edit @workshop.notes}/>
}
