// Why a repair's visits were ended. Only a failure counts against its workshop.
pub table Cause | label: Str        | meaning: Str {
  failed        | "The work failed" | "It counts as lost in its workshop's rankings."
  other         | "Another cause"   | "Such as demolition. It counts as no loss."
}
