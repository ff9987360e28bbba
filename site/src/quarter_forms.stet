// The field in which the office types a quarter, and the dialog in which it renames one.
import editing { Draft }
import text_search
import widgets/combobox { Combobox }
import widgets/dialog { Dialog }
import widgets/toasts
import ../../share/direction { isolated }
import ../../share/texts { Name }
import ../../src/quarters { Renamed }
import ./fields { Choice, Field, FormButtons }

// The list draws every option that it's given. Typing narrows it to any of the rest.
const most_suggestions = 100

pub view QuarterField(edit quarter: Draft<Name>) {
  <SuggestingField
    form-part={edit @quarter}
    text={@quarter.text()}
    on.enter={editing.enter(edit @quarter, value)}
    on.pick={@quarter.set(value)}
  />
}

// Shows `inherited`, and leaves `quarter` as none, until something is typed or picked.
pub view InheritedQuarterField(edit quarter: Draft<Name?>, inherited: Text) {
  <SuggestingField
    form-part={edit @quarter}
    text={if @quarter.is_on() { @quarter.text() } else { inherited }}
    on.enter={
      editing.enter(edit @quarter, value)
      @quarter.switch(true)  // Otherwise clearing the field would bring `inherited` back.
    }
    on.pick={@quarter.set(value)}
  />
}

// Once this has been used, a form gets its typing back after a reload only if it has an Autosave.
view SuggestingField(text: Str, on.enter: Text, on.pick: Text, ...input) {
  live in_use = Server.quarters.in_use()
  live matches = (@in_use else []).filter(name => text_search.contains(name, text.trim()))

  <div class="quarter">
    <label for="quarter">"Quarter"</label>
    <Combobox
      id="quarter"
      dir="auto"
      required
      text={text}
      options={@matches[..min(@matches.size, most_suggestions)]}
      no_options=""
      on.input={on.enter(value)}
      on.pick={on.pick(value)}
      ...
    >
      view row(name) { <bdi>{name}</bdi> }
    </Combobox>
  </div>
}

pub view RenameQuarterDialog(on.close) {
  live in_use = Server.quarters.in_use()

  <Dialog aria-label="Rename a quarter" on.close={on.close()}>
    <h2>"Rename a quarter"</h2>
    if @in_use is some(names) { <RenameForm in_use={names} on.close={on.close()}/> }
  </Dialog>
}

view RenameForm(in_use: List<Text>, on.close) {
  var old_name = ""
  var new_name = ""
  live is_merge = in_use.has(@old_name) and in_use.has(@new_name) and @new_name != @old_name

  // A quarter that goes out of use meanwhile stays on offer, so that the office is told why it
  // can't be renamed.
  var at_opening = in_use
  live offered = Set.of(@at_opening + in_use + [@old_name]).into_list().filter(it => it != "")

  if @offered.is_empty() {
    <p class="empty">"No quarter is in use yet."</p>
    <footer><button type="button" on.click={on.close()}>"Close"</button></footer>
    return
  }
  <p>"Its repairs and workshops take the new name, apart from repairs that are struck out."</p>

  // allow(unchecked-edit): both fields start blank, and the server checks each name as it saves.
  <form
    on.submit={
      renamed = await Server.quarters.rename(form)
      toasts.show(describe(renamed), kind: :success, duration: 10s)
      on.close()
    }
  >
    // The quotes show up a space at either end, which makes a spelling of its own.
    <Choice label="Quarter to rename" name="old_name" value={edit @old_name} autofocus>
      for name in @offered { <option value={name}>"“{isolated(name)}”"</option> }
    </Choice>
    <Field label="New name" name="new_name" value={edit @new_name} required/>
    <input type="hidden" name="may_merge" value="{@is_merge}"/>
    if @is_merge {
      <p class="alert warning" role="alert">
        "That name is already in use, so the two quarters will become one. This can't be undone."
      </p>
    }
    <FormButtons label="Rename" on.cancel={on.close()}/>
  </form>
}

fn describe(renamed: Renamed) -> Text {
  repairs = renamed.repairs.with_noun("repair", "repairs")
  changed = "{repairs} and {renamed.workshops.with_noun("workshop", "workshops")} were changed."
  if renamed.struck_out == 0 { return changed }
  "{changed} {renamed.struck_out.with_noun("struck-out repair", "struck-out repairs")} kept the old name."
}
