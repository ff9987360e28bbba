// Work that's done again after it has failed. The replacement is a repair of its own, which names
// the one that it replaces.
import calls { Seen }
import server/backend { Staff, Tx, User }
import ../share/failed_repair { FailedRepair }
import ../share/repair_details { Details, Work }
import ../share/texts { Name, Notes }
import ./access
import ./repairs
import ./state { State }

// Its quarter is none unless the office has typed one.
pub data Replacement {
  title: Name,
  building: Name,
  quarter: Name? = none,
  notes: Notes = "",
  work: Work,
}

export mutation add(
  staff: Staff,
  edit db: State,
  edit tx: Tx,
  seen: Seen<FailedRepair>,
  details: Replacement,
) -> Text {
  // It's never in a quarter that nobody chose, such as one that has since been renamed.
  claim if succeeds {
    db.repairs.row(result)?.details.quarter
      == (details.quarter else (old db).repairs.row(seen.value.id)?.details.quarter)
  }

  failed_id = seen.value.id
  failed = access.repair_to_change(db, staff, failed_id)
  seen.check_unchanged(FailedRepair(failed_id, failed.details, failed.ending))
  if not failed.has_failed() {
    fail calls.invalid("Only a repair that was ended as failed can have a replacement.")
  }

  if db.replacement_of(failed_id) is not none {
    fail calls.invalid("This repair already has a replacement.")
  }

  Replacement { title, building, quarter, notes, work } = details
  whole = Details { title, building, quarter: quarter else failed.details.quarter, notes, work }
  repairs.record(edit db, edit tx, whole, replaces: failed_id)
}

pub data Linked { id: Text, title: Text, workshop: Text }

// A head is told no more of another workshop's repair than that there is one.
pub type Link = shown(Linked) | another_workshops

pub data Links { replaces: Link?, replaced_by: Link? }

export query links(user: User, db: State, repair_id: Text) -> Links {
  claim if succeeds { access.reads_repair(db, user, repair_id) }

  // A link shows a repair only to someone who may read it.
  claim if succeeds and result.replaces is some(:shown(other)) {
    access.reads_repair(db, user, other.id) and db.repairs.row(repair_id)?.replaces == other.id
  }

  claim if succeeds and result.replaced_by is some(:shown(other)) {
    access.reads_repair(db, user, other.id) and db.is_replacement(other.id, repair_id)
  }

  repair = access.repair(db, user, repair_id)
  Links {
    replaces: link_to(db, user, repair.replaces),
    replaced_by: link_to(db, user, db.replacement_of(repair_id)),
  }
}

// What a struck-out repair replaced may since have been deleted.
fn link_to(db: State, user: User, repair_id: Text?) -> Link? {
  id = try repair_id
  details = (try db.repairs.get(id)).details
  if not access.may_read(db, user, details.work.workshop_id) { return :another_workshops }
  workshop = access.workshop(db, user, details.work.workshop_id).profile.name
  :shown(Linked { id, title: details.title, workshop })
}
