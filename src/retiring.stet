// Ending the visits to a repair that has failed or is no longer there. Its ratings go on counting.
import calls { Seen }
import server/backend { Staff, Tx }
import ../share/causes { Cause }
import ../share/repair_details { Ending }
import ../share/texts { Name }
import ./calendar
import ./records { Repair }
import ./repairs { RepairEntry }
import ./state { State }

export mutation retire(
  staff: Staff,
  edit db: State,
  edit tx: Tx,
  seen: Seen<RepairEntry>,
  reason: Name,
  cause: Cause,
) {
  saved = repairs.as_seen(db, staff, seen)
  if saved.ending is not none { fail calls.invalid("Its visits have already been ended.") }
  ending = Ending { day: calendar.today(tx.now), reason, cause }
  db.repairs.put(seen.value.id, Repair { ..saved, ending })
}

export mutation correct_cause(staff: Staff, edit db: State, seen: Seen<RepairEntry>, cause: Cause) {
  saved = repairs.as_seen(db, staff, seen)
  check_not_replaced(db, seen.value.id)
  ended = saved.ending else fail calls.invalid("Its visits haven't been ended.")
  db.repairs.put(seen.value.id, Repair { ..saved, ending: Ending { ..ended, cause } })
}

// This undoes a failure, and any visit that closed meanwhile then shows as missed.
export mutation resume(staff: Staff, edit db: State, seen: Seen<RepairEntry>) {
  saved = repairs.as_seen(db, staff, seen)
  check_not_replaced(db, seen.value.id)
  db.repairs.put(seen.value.id, Repair { ..saved, ending: none })
}

// An architect would otherwise rate the fresh work at the old work's age.
fn check_not_replaced(db: State, id: Str) {
  if db.replacement_of(id) is not none {
    fail calls.invalid("This repair has a replacement. Delete that or strike it out first.")
  }
}
