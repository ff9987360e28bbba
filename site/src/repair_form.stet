// The screens on which the office records a repair, and corrects one.
import drafts
import editing { Draft }
import router
import ../../share/repair_details { Details }
import ../../src/repairs { Commissioner }
import ../../src/workshops
import ./layout { Shell }
import ./repair_fields { DraftButtons, RepairFields }
import ./strike { StrikeNotice }

view NewRepairScreen() at "/repairs/new" in Shell {
  live register = await Server.workshops.list()
  live commissioners = await Server.repairs.commissioners()
  var draft = Draft<Details>.blank()

  <title>"Record a repair"</title>
  <h1>"Record a repair"</h1>
  if @register.is_empty() {
    <p class="empty">
      <span>
        "Every repair has a workshop behind it, so "
        <a href="/workshops">"add a workshop"</a>
        " first."
      </span>
    </p>
  } else {
    <form
      class="card repair-form"
      edits={edit @draft}
      key={1}
      on.submit={
        id = await Server.repairs.add(form)
        form.reset()
        router.push("/repairs/{id}")
      }
    >
      <RepairFields draft={edit @draft} register={@register} commissioners={@commissioners}/>
      <drafts.Autosave name="repair"/>
      <DraftButtons on.cancel={router.push("/repairs")}/>
    </form>
  }
}

view EditRepairScreen(id: Text) at "/repairs/{id}/edit" in Shell {
  live repair = await Server.repairs.get(id)
  live register = await Server.workshops.list()
  live commissioners = await Server.repairs.commissioners()
  var draft = Draft.of(@repair.entry.details)

  // Whoever commissioned it may no longer have a role that's offered.
  live recorded = Commissioner {
    id: @repair.entry.details.work.commissioner_id,
    label: @repair.commissioner,
  }

  live offered = if @commissioners.any(it => it.id == @recorded.id) {
    @commissioners
  } else {
    @commissioners + [@recorded]
  }

  // If it becomes fixed meanwhile, what was typed in the fields that lock could be neither saved
  // nor undone.
  task restore_facts {
    restart on @repair.is_fixed

    if @repair.is_fixed { @draft.work.set(@repair.entry.details.work) }
  }

  <title>"Edit the repair"</title>
  <h1>"Edit the repair"</h1>
  if @repair.strike is some(struck) {
    <StrikeNotice strike={struck}/>
    return
  }
  <form
    class="card repair-form"
    edits={edit @draft}
    key={id}
    on.submit={
      await Server.repairs.update(id, form)
      router.push("/repairs/{id}")
    }
  >
    <RepairFields
      draft={edit @draft}
      register={@register}
      commissioners={@offered}
      is_fixed={@repair.is_fixed}
    />
    <drafts.Autosave name="correction"/>
    <DraftButtons on.cancel={router.push("/repairs/{id}")}/>
  </form>
}
