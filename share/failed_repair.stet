import json { Json }
import ./repair_details { Details, Ending, Work }
import ./texts { Name, Notes }

// A failed repair as the office saw it when it chose to replace it. Its quarter is left out, since
// a rename changes nothing that the office has decided.
pub data FailedRepair {
  key id: Text,
  title: Name,
  building: Name,
  notes: Notes,
  work: Work,
  ending: Ending?,
}

pub FailedRepair is Json { ending as "retirement" }

pub fn FailedRepair.new(id: Str, details: Details, ending: Ending?) -> FailedRepair {
  Details { title, building, quarter: _, notes, work } = details
  FailedRepair { id, title, building, notes, work, ending }
}
