// What the office says about a repair. The server saves these in src/records.stet's Repair.
import time { Date }
import ./causes { Cause }
import ./crafts { Craft }
import ./texts { Name, Notes }

// This catches a mistyped century, which would give a repair hundreds of missed visits.
pub type FinishDate = Date where it.year >= 1950, "Enter a date from 1950 or later."

// The facts that a repair's ratings rest on.
pub data Work { workshop_id: Text, craft: Craft, finished_on: FinishDate, commissioner_id: Text }

pub data Details { title: Name, building: Name, quarter: Name, notes: Notes = "", work: Work }

// That the office has ended a repair's visits, since the work has failed or is no longer there to
// see. An ending that was saved before there were causes has the default.
//
// Saved rows and callers know it by an older word, which has to stay wherever they'd notice. So its
// fields are written as "retirement", and its calls keep their addresses in src/retiring.stet.
pub data Ending { day: Date, reason: Name, cause: Cause = :other }
