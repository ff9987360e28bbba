// What's inside the forms for a new repair, a correction and a replacement. Each screen draws the
// `form` tag itself, since that has to be in the same view as its draft and its Autosave.
import editing { Draft }
import ../../share/crafts { Craft }
import ../../share/repair_details { Details, Work }
import ../../share/texts { Name, Notes }
import ../../src/repairs { Commissioner }
import ../../src/replacements { Replacement }
import ../../src/workshops { ListedWorkshop }
import ./fields { Choice, Field, LongField }
import ./quarter_forms { InheritedQuarterField, QuarterField }

pub view RepairFields(
  edit draft: Draft<Details>,
  register: List<ListedWorkshop>,
  commissioners: List<Commissioner>,
  is_fixed: Bool = false,
) {
  <DescriptionFields
    title={edit @draft.title}
    building={edit @draft.building}
    notes={edit @draft.notes}
  >
    <QuarterField quarter={edit @draft.quarter}/>
  </DescriptionFields>
  <WorkFields
    work={edit @draft.work}
    register={register}
    commissioners={commissioners}
    is_fixed={is_fixed}
  />
}

// These differ only in the quarter, which follows the failed repair's until one is typed.
pub view ReplacementFields(
  edit draft: Draft<Replacement>,
  register: List<ListedWorkshop>,
  commissioners: List<Commissioner>,
  old_quarter: Text,
) {
  <DescriptionFields
    title={edit @draft.title}
    building={edit @draft.building}
    notes={edit @draft.notes}
  >
    <InheritedQuarterField quarter={edit @draft.quarter} inherited={old_quarter}/>
  </DescriptionFields>
  <WorkFields work={edit @draft.work} register={register} commissioners={commissioners}/>
}

// Its child is the field for the quarter.
view DescriptionFields(
  edit title: Draft<Name>,
  edit building: Draft<Name>,
  edit notes: Draft<Notes>,
  children: view(),
) {
  <Field label="What was repaired" value={edit @title} placeholder="Courtyard fountain" required/>
  <div class="pair">
    <Field label="Building" value={edit @building} required/>
    children()
  </div>
  <LongField label="Materials, methods and access (optional)" value={edit @notes}/>
}

view WorkFields(
  edit work: Draft<Work>,
  register: List<ListedWorkshop>,
  commissioners: List<Commissioner>,
  is_fixed: Bool = false,
) {
  <fieldset class="pair" disabled={is_fixed}>
    <Choice label="Workshop" value={edit @work.workshop_id}>
      for workshop in register {
        <option value={workshop.id}>{workshop.profile.name}</option>
      }
    </Choice>
    <Choice label="Craft" value={edit @work.craft}>
      for craft in Craft.all { <option value={craft.name}>{craft.label}</option> }
    </Choice>
    <Field label="Finished on" type="date" value={edit @work.finished_on} required/>
    <Choice label="Commissioned by" value={edit @work.commissioner_id}>
      for person in commissioners { <option value={person.id}>{person.label}</option> }
    </Choice>
  </fieldset>
  <p class="muted">
    if is_fixed {
      "This repair has been rated or has failed, or a visit has closed, so these four facts are fixed. If one is wrong, strike the repair out and record it again."
    } else {
      "Whoever commissioned a repair can never rate it. These four facts are fixed once it's been rated or has failed, or its next visit has closed."
    }
  </p>
}

// Cancel resets the form, or its Autosave would bring the draft back.
pub view DraftButtons(on.cancel) {
  <footer>
    <button class="primary">"Save"</button>
    <button
      type="button"
      on.click={
        form.reset()
        on.cancel()
      }
    >
      "Cancel"
    </button>
  </footer>
}
