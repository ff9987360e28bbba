// A table of repairs, to search, filter and sort.
import fields
import locale
import time { Date }
import extra/data_table { Column }
import ../../share/crafts { Craft }
import ../../src/repairs { ListedRepair }
import ./stars { VisitStrip }
import ./typed { Typed }

data RepairRow {
  id: Text,
  title: Text,
  building: Text,
  quarter: Text,
  craft: Craft,
  workshop: Text,
  finished_on: Date,
  is_struck: Bool,
  has_failed: Bool,
}

RepairRow is fields.Fields

fn row_for(repair: ListedRepair) -> RepairRow {
  details = repair.entry.details
  RepairRow {
    id: repair.entry.id,
    title: details.title,
    building: details.building,
    quarter: details.quarter,
    craft: details.work.craft,
    workshop: repair.workshop,
    finished_on: details.work.finished_on,
    is_struck: repair.strike is not none,
    has_failed: repair.entry.ending?.cause == :failed,
  }
}

pub fn craft_column() -> Column {
  options =
    Craft.all.map(craft => data_table.FilterOption { value: craft.name, label: craft.label })
  data_table.column("craft", "Craft", options: options)
}

pub view RepairsTable(listed: List<ListedRepair>, shows_workshop: Bool) {
  live columns = [
    data_table.column("title", "Repair", cell_class: "wrap", also_shows: ["building"]),
    data_table.column("quarter", "Quarter", filter: true, cell_class: "wrap"),
    craft_column(),
    data_table.column(
      "workshop",
      "Workshop",
      filter: shows_workshop,
      hidden: not shows_workshop,
      cell_class: "wrap",
    ),
    data_table.column("finished_on", "Finished"),
    data_table.column("ratings", "Ratings, from new onwards", has_data: false),
  ]
  live schedules = Map.of(listed, repair => (repair.entry.id, repair.schedule))
  live table =
    data_table.table(listed.map(row_for), row => row.id, @columns, default_sort: "-finished_on")

  <data_table.DataTable table={@table} label="Repairs" empty="No repairs have been recorded yet.">
    view cell(row, field) {
      match field {
        "title" => <RepairLink row={row}/>
        "finished_on" => "{locale.date(row.finished_on)}"
        "ratings" => if row.is_struck {
          <span class="badge danger">"Struck out"</span>
        } else {
          <VisitStrip schedule={@schedules.get(row.id) else []}/>
        }
        else => <Typed text={@table.cell_text(row, field)}/>
      }
    }
  </data_table.DataTable>
}

view RepairLink(row: RepairRow) {
  <div class="two-lines">
    <a class="row-link" href="/repairs/{row.id}">
      if row.is_struck { <s><Typed text={row.title}/></s> } else { <Typed text={row.title}/> }
    </a>
    <small><Typed text={row.building}/></small>
    if row.has_failed and not row.is_struck { <span class="badge danger">"Failed"</span> }
  </div>
}
