// The repairs that are due another visit, those that will be, and the visits that were missed.
import fields
import locale
import time { Date }
import extra/data_table { Column }
import widgets/tabs
import ../../share/ages { Age }
import ../../share/crafts { Craft }
import ../../share/visits { Outcome, Visit }
import ../../src/account
import ../../src/repairs { ListedRepair }
import ./layout { Shell }
import ./repairs_table { craft_column }
import ./seasons { Seasons }
import ./typed { Typed }

table Listing | label: Str  | date_label: Str | order: Str | when_empty: Str {
  due         | "Due now"   | "Rate by"       | "day"      | "No visit is due today."
  coming      | "Coming up" | "Opens"         | "day"      | "No visits are ahead."
  missed      | "Missed"    | "Closed"        | "-day"     | "No visit has been missed."
}

table Listing.outcome(self) -> Outcome {
  :due    => :due
  :coming => :to_come
  :missed => :missed
}

data VisitRow {
  repair_id: Text,
  title: Text,
  building: Text,
  quarter: Text,
  craft: Craft,
  workshop: Text,
  age: Age,
  day: Date,
  is_my_commission: Bool,
}

VisitRow is fields.Fields

fn rows_for(listed: [ListedRepair], listing: Listing) -> List<VisitRow> {
  listed.filter(repair => repair.strike is none).flat_map(repair => {
    repair.schedule
      .filter(visit => visit.outcome == listing.outcome())
      .map(visit => row_for(repair, visit))
  })
}

fn row_for(repair: ListedRepair, visit: Visit) -> VisitRow {
  details = repair.entry.details
  VisitRow {
    repair_id: repair.entry.id,
    title: details.title,
    building: details.building,
    quarter: details.quarter,
    craft: details.work.craft,
    workshop: repair.workshop,
    age: visit.age,
    day: if visit.outcome == :to_come { visit.window.opens } else { visit.window.closes },
    is_my_commission: repair.is_my_commission,
  }
}

view VisitsScreen(edit show: Listing = :due) at "/visits" in Shell {
  live me = await Server.account.me()
  live listed = await Server.repairs.list()

  <title>"Visits"</title>
  <header>
    <hgroup>
      <h1>"Visits"</h1>
      <p>
        "A repair is rated when it's new and after each rainy season. A missed visit stays missed."
      </p>
    </hgroup>
  </header>
  <Seasons today={@me.today}/>
  <tabs.Tabs
    id="visits"
    aria-label="Visits"
    items={Listing.all}
    selected={@show}
    on.select={@show = value}
  >
    view label(listing) { "{listing.label} ({rows_for(@listed, listing).size})" }
  </tabs.Tabs>
  <tabs.Panel id="visits">
    <VisitsTable key={@show} rows={rows_for(@listed, @show)} listing={@show} today={@me.today}/>
  </tabs.Panel>
}

view VisitsTable(rows: List<VisitRow>, listing: Listing, today: Date) {
  live columns = [
    data_table.column("title", "Repair", cell_class: "wrap", also_shows: ["building"]),
    data_table.column("quarter", "Quarter", filter: true, cell_class: "wrap wide-only"),
    Column { ..craft_column(), cell_class: "wide-only" },
    data_table.column("workshop", "Workshop", cell_class: "wrap wide-only"),
    data_table.column("age", "Age", cell_class: "wide-only"),
    data_table.column("day", listing.date_label, cell_class: "wide-only"),
  ]
  live table = data_table.table(
    rows,
    row => "{row.repair_id} {row.age}",
    @columns,
    default_sort: listing.order,
  )

  <data_table.DataTable table={@table} label={listing.label} empty={listing.when_empty}>
    view cell(row, field) {
      match field {
        "title" => <VisitSummary row={row} listing={listing} today={today}/>
        "age" => "{ages.label(row.age)}"
        "day" => <Deadline row={row} listing={listing} today={today}/>
        else => <Typed text={@table.cell_text(row, field)}/>
      }
    }
  </data_table.DataTable>
}

// On a phone this stands for the whole row, which would otherwise take a line for each column.
view VisitSummary(row: VisitRow, listing: Listing, today: Date) {
  <div class="two-lines">
    <a class="row-link" href="/repairs/{row.repair_id}"><Typed text={row.title}/></a>
    <small>
      <Typed text={row.building}/>
      <span class="narrow-only">", " <Typed text={row.quarter}/></span>
    </small>
    <div class="narrow-only summary">
      <div>"{ages.label(row.age)} · {row.craft.label} · " <Typed text={row.workshop}/></div>
      <div>
        "{listing.date_label} {locale.date(row.day)}"
        if listing == :due { " · " <TimeLeft row={row} today={today}/> }
      </div>
    </div>
  </div>
}

// From this many days before it closes, a visit is marked as urgent.
const urgent_days = 7

view Deadline(row: VisitRow, listing: Listing, today: Date) {
  <div class="two-lines deadline">
    <span>{locale.date(row.day)}</span>
    if listing == :due { <TimeLeft row={row} today={today}/> }
  </div>
}

view TimeLeft(row: VisitRow, today: Date) {
  live days_left = time.days_between(today, row.day) + 1

  <small class.urgent={@days_left <= urgent_days}>
    if @days_left == 1 { "Last day" } else { "{@days_left} days left" }
    if row.is_my_commission { " · your commission" }
  </small>
}
