// The screens on which the office records a repair or a replacement, and corrects one.
import calls
import drafts
import editing { Draft }
import router
import ../../share/crafts { Craft }
import ../../share/failed_repair { FailedRepair }
import ../../share/repair_details { Details, Work }
import ../../share/texts { Name, Notes }
import ../../src/repairs { Commissioner }
import ../../src/replacements { Replacement }
import ../../src/workshops { ListedWorkshop }
import ./fields { Choice, Field, LongField }
import ./layout { Shell }
import ./quarter_forms { InheritedQuarterField, QuarterField }
import ./strike { StrikeNotice }
import ./typed { Typed }

view NewRepairScreen() at "/repairs/new" in Shell {
  live register = await Server.workshops.list()
  live commissioners = await Server.repairs.commissioners()
  var draft = Draft<Details>.blank()

  <title>"Record a repair"</title>
  <h1>"Record a repair"</h1>
  if @register.is_empty() {
    <p class="empty">
      <span>
        "Every repair has a workshop behind it, so "
        <a href="/workshops">"add a workshop"</a>
        " first."
      </span>
    </p>
  } else {
    <form
      class="card repair-form"
      edits={edit @draft}
      key={1}
      on.submit={
        id = await Server.repairs.add(form)
        form.reset()
        router.push("/repairs/{id}")
      }
    >
      <DescriptionFields
        title={edit @draft.title}
        building={edit @draft.building}
        notes={edit @draft.notes}
      >
        <QuarterField quarter={edit @draft.quarter}/>
      </DescriptionFields>
      <WorkFields work={edit @draft.work} register={@register} commissioners={@commissioners}/>
      <drafts.Autosave name="repair"/>
      <DraftButtons on.cancel={router.push("/repairs")}/>
    </form>
  }
}

view ReplacementScreen(id: Text) at "/repairs/{id}/replace" in Shell {
  live failed = await Server.repairs.get(id)
  live register = await Server.workshops.list()
  live commissioners = await Server.repairs.commissioners()
  live old_details = @failed.entry.details
  live decision = calls.deciding_on(FailedRepair(id, @old_details, @failed.entry.ending))
  var draft = Draft<Replacement>.blank().preset((edit new) => {
    new.title.set(@old_details.title)
    new.building.set(@old_details.building)
    new.work.craft.set(@old_details.work.craft)
  })

  <title>"Record a replacement"</title>
  <header>
    <hgroup>
      <h1>"Record a replacement"</h1>
      <p>
        "It replaces " <Typed text={@old_details.title}/> " (" <Typed text={@failed.workshop}/>
        "). It's a new repair, aged from its own finish date, and the old one's losses go on counting."
      </p>
    </hgroup>
  </header>
  <form
    class="card repair-form"
    edits={edit @draft}
    key={id}
    on.submit={
      new_id = await Server.replacements.add(@decision.seen, form)
      form.reset()
      router.push("/repairs/{new_id}")
    }
  >
    <DescriptionFields
      title={edit @draft.title}
      building={edit @draft.building}
      notes={edit @draft.notes}
    >
      <InheritedQuarterField quarter={edit @draft.quarter} inherited={@old_details.quarter}/>
    </DescriptionFields>
    <WorkFields work={edit @draft.work} register={@register} commissioners={@commissioners}/>
    <drafts.Autosave name="replacement"/>
    <DraftButtons on.cancel={router.push("/repairs/{id}")}/>
  </form>
}

view EditRepairScreen(id: Text) at "/repairs/{id}/edit" in Shell {
  live repair = await Server.repairs.get(id)
  live register = await Server.workshops.list()
  live commissioners = await Server.repairs.commissioners()
  var draft = Draft.of(@repair.entry.details)

  // Whoever commissioned it may no longer have a role that's offered.
  live recorded = Commissioner {
    id: @repair.entry.details.work.commissioner_id,
    label: @repair.commissioner,
  }

  live offered = if @commissioners.any(it => it.id == @recorded.id) {
    @commissioners
  } else {
    @commissioners + [@recorded]
  }

  // If it becomes fixed meanwhile, what was typed in the fields that lock could be neither saved
  // nor undone.
  task restore_facts {
    restart on @repair.is_fixed

    if @repair.is_fixed { @draft.work.set(@repair.entry.details.work) }
  }

  <title>"Edit the repair"</title>
  <h1>"Edit the repair"</h1>
  if @repair.strike is some(struck) {
    <StrikeNotice strike={struck}/>
    return
  }
  <form
    class="card repair-form"
    edits={edit @draft}
    key={id}
    on.submit={
      await Server.repairs.update(id, form)
      router.push("/repairs/{id}")
    }
  >
    <DescriptionFields
      title={edit @draft.title}
      building={edit @draft.building}
      notes={edit @draft.notes}
    >
      <QuarterField quarter={edit @draft.quarter}/>
    </DescriptionFields>
    <WorkFields
      work={edit @draft.work}
      register={@register}
      commissioners={@offered}
      is_fixed={@repair.is_fixed}
    />
    <drafts.Autosave name="correction"/>
    <DraftButtons on.cancel={router.push("/repairs/{id}")}/>
  </form>
}

// Its child is the field for the quarter.
view DescriptionFields(
  edit title: Draft<Name>,
  edit building: Draft<Name>,
  edit notes: Draft<Notes>,
  children: view(),
) {
  <Field label="What was repaired" value={edit @title} placeholder="Courtyard fountain" required/>
  <div class="pair">
    <Field label="Building" value={edit @building} required/>
    children()
  </div>
  <LongField label="Materials, methods and access (optional)" value={edit @notes}/>
}

view WorkFields(
  edit work: Draft<Work>,
  register: List<ListedWorkshop>,
  commissioners: List<Commissioner>,
  is_fixed: Bool = false,
) {
  <fieldset class="pair" disabled={is_fixed}>
    <Choice label="Workshop" value={edit @work.workshop_id}>
      for workshop in register {
        <option value={workshop.id}>{workshop.profile.name}</option>
      }
    </Choice>
    <Choice label="Craft" value={edit @work.craft}>
      for craft in Craft.all { <option value={craft.name}>{craft.label}</option> }
    </Choice>
    <Field label="Finished on" type="date" value={edit @work.finished_on} required/>
    <Choice label="Commissioned by" value={edit @work.commissioner_id}>
      for person in commissioners { <option value={person.id}>{person.label}</option> }
    </Choice>
  </fieldset>
  <p class="muted">
    if is_fixed {
      "This repair has been rated or has failed, or a visit has closed, so these four facts are fixed. If one is wrong, strike the repair out and record it again."
    } else {
      "Whoever commissioned a repair can never rate it. These four facts are fixed once it's been rated or has failed, or its next visit has closed."
    }
  </p>
}

// Cancel resets the form, or its Autosave would bring the draft back.
view DraftButtons(on.cancel) {
  <footer>
    <button class="primary">"Save"</button>
    <button
      type="button"
      on.click={
        form.reset()
        on.cancel()
      }
    >
      "Cancel"
    </button>
  </footer>
}
