// The repairs that were rated badly, with the most pressing first.
import fields
import locale
import extra/data_table
import ../../share/ages
import ../../share/roles { Role }
import ../../src/account
import ../../src/attention { Concern }
import ./ending { EndingDialog }
import ./layout { Shell }
import ./stars { Star }
import ./typed { Typed }
import ./watching { WatchDialog }

data ConcernRow { title: Text, building: Text, workshop: Text, concern: Concern }

ConcernRow is fields.Fields

fn row_for(concern: Concern) -> ConcernRow {
  details = concern.entry.details
  ConcernRow {
    title: details.title,
    building: details.building,
    workshop: concern.workshop,
    concern,
  }
}

view AttentionScreen() at "/attention" in Shell {
  live me = await Server.account.me()
  live listed = await Server.attention.list()

  <title>"Needs attention"</title>
  <header>
    <hgroup>
      <h1>"Needs attention"</h1>
      <p>
        "Repairs that an architect scored 1 or 2 at their latest rated age. The lowest score comes first, and then the oldest review."
      </p>
    </hgroup>
  </header>
  <ConcernsTable listed={@listed} role={@me.role}/>
}

view ConcernsTable(listed: List<Concern>, role: Role) {
  live columns = [
    data_table.column("title", "Repair", sortable: false, cell_class: "wrap", also_shows: [
      "building",
    ]),
    data_table.column(
      "workshop",
      "Workshop",
      sortable: false,
      hidden: role == :head,
      cell_class: "wrap",
    ),
    data_table.column("worst", "Lowest score", has_data: false),
    data_table.actions_column("What to do", width: 270),
  ].filter(column => role == :office or not column.is_actions)
  live table = data_table.table(listed.map(row_for), row => row.concern.entry.id, @columns)

  <data_table.DataTable table={@table} label="Needs attention" empty="No repair needs attention.">
    view cell(row, field) {
      match field {
        "title" => <div class="two-lines">
          <a class="repair" href="/repairs/{row.concern.entry.id}"><Typed text={row.title}/></a>
          <small><Typed text={row.building}/></small>
        </div>
        "workshop" => <Typed text={row.workshop}/>
        "worst" => <Worst concern={row.concern}/>
        else => <ConcernButtons concern={row.concern}/>
      }
    }
  </data_table.DataTable>
}

view Worst(concern: Concern) {
  live worst = concern.worst

  <div class="worst">
    <Star average={@worst.score * 100}/>
    <div class="two-lines">
      {ages.describe(@worst.age)}
      <small>{locale.date(@worst.made_on)}</small>
    </div>
  </div>
}

view ConcernButtons(concern: Concern) {
  live title = concern.entry.details.title
  var is_ending = false
  var is_watching = false

  <div class="row choices">
    <button class="small" aria-label="End its visits: {@title}" on.click={@is_ending = true}>
      "End its visits"
    </button>
    <button class="small" aria-label="Keep watching: {@title}" on.click={@is_watching = true}>
      "Keep watching"
    </button>
    if @is_watching {
      <WatchDialog concern={concern} on.close={@is_watching = false}/>
    }
    if @is_ending {
      <EndingDialog entry={concern.entry} on.close={@is_ending = false}/>
    }
  </div>
}
