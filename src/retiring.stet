// Ending the visits to a repair that's no longer there to see. Its ratings go on counting.
import calls { Seen }
import server/backend { Staff, Tx }
import ./calendar
import ./records { Name, Repair, Retirement }
import ./repairs { Entry }
import ./state { State }

export mutation retire(staff: Staff, edit db: State, edit tx: Tx, seen: Seen<Entry>, reason: Name) {
  saved = repairs.as_seen(db, staff, seen)
  if saved.retirement is not none { fail calls.invalid("Its visits have already been ended.") }
  retirement = Retirement { day: calendar.today(tx.now), reason }
  db.repairs.put(seen.value.id, Repair { ..saved, retirement })
}

// Any visit that closed meanwhile then shows as missed.
export mutation resume(staff: Staff, edit db: State, seen: Seen<Entry>) {
  saved = repairs.as_seen(db, staff, seen)
  db.repairs.put(seen.value.id, Repair { ..saved, retirement: none })
}
