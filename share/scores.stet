// The scale on which repairs are rated.
pub type Score = Int where 1 <= it <= 5, "Choose a rating from 1 to 5."

pub const best_first: List<Score> = [5, 4, 3, 2, 1]

pub table word(score: Score) -> Str {
  5    => "Sound"
  4    => "Good"
  3    => "Fair"
  2    => "Poor"
  else => "Failed"
}

// Every architect reads the same words, so that their scores can be compared.
pub table meaning(score: Score) -> Str {
  5    => "Nothing to fault."
  4    => "Small blemishes that need no work."
  3    => "Faults that should be watched."
  2    => "Faults that need mending soon."
  else => "The work has to be done again."
}
