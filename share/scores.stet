// The scale on which repairs are rated.
pub type Score = Int where 1 <= it <= 5, "Choose a rating from 1 to 5."

pub const best_first: List<Score> = [5, 4, 3, 2, 1]

pub table word(score: Score) -> Str {
  5    => "Sound"
  4    => "Good"
  3    => "Fair"
  2    => "Poor"
  else => "Failed"
}

// Every architect reads the same words, so that their scores can be compared.
pub table meaning(score: Score) -> Str {
  5    => "Nothing to fault."
  4    => "Small blemishes that need no work."
  3    => "Faults that should be watched."
  2    => "Faults that need mending soon."
  else => "The work has to be done again."
}

// An average score, in hundredths.
pub type Average = Int where 100 <= it <= 500

// Every count from 1 to 16 divides this, so one repair's average loses nothing to rounding.
const parts = 720_720

// Whether `value` is the mean of each rated repair's own mean, to the nearest hundredth, with a
// half going up. It's false if no repair has a score.
pub spec fn is_average(value: Int, repairs: [List<Score>]) -> Bool {
  total = repairs.sum(scores => mean_in_parts(scores))
  whole = repairs.count(scores => scores.size > 0) * 720_720
  (2 * value - 1) * whole <= 200 * total < (2 * value + 1) * whole
}

// One repair's mean, in 720,720ths. It's exact for up to 16 scores, and rounded down beyond that.
spec fn mean_in_parts(scores: [Score]) -> Int {
  claim if scores.size <= 16 { result * scores.size == scores.sum() * 720_720 }

  if scores.size == 0 { 0 } else { scores.sum() * 720_720 / scores.size }
}

// The average of several repairs, each given as its scores. A repair counts once, however many
// architects rated it, and one that has no scores doesn't count.
pub fn average(repairs: [List<Score>]) -> Average? {
  claim (result is none) == (every scores in repairs { scores.is_empty() })
  claim if result is some(value) { is_average(value, repairs) }

  var total = 0, count = 0
  for scores in repairs {
    if scores.is_empty() { continue }
    total += scores.sum(score => score * parts) / scores.size
    count += 1
  }

  if count == 0 { return none }
  whole = count * parts
  (total * 100 + whole / 2) / whole
}

// However it's weighted or rounded, work never looks worse than its lowest score, or better than
// its highest.
pub proof fn stays_between_its_scores(
  value: Average,
  repairs: [List<Score>],
  low: Score,
  high: Score,
) {
  require is_average(value, repairs)
  require every scores in repairs {
    every score in scores { low <= score <= high }
  }

  claim 100 * low <= value <= 100 * high

  prove every scores in repairs { low * scores.size <= scores.sum() <= high * scores.size }

  total_is_between(repairs, low * 720_720, high * 720_720)
}

proof fn total_is_between(repairs: [List<Score>], low: Int, high: Int) {
  require every scores in repairs {
    if scores.size > 0 { low <= mean_in_parts(scores) <= high }
  }

  spec rated = repairs.count(scores => scores.size > 0)
  claim low * rated <= repairs.sum(scores => mean_in_parts(scores)) <= high * rated

  if repairs.size > 0 { total_is_between(repairs[..repairs.size - 1], low, high) }
}

// As in "4.50", for figures that are compared.
pub fn in_full(value: Average) -> Text { "{value / 100}.{(value % 100).zero_pad(2)}" }

// As in "4" or "4.5", for where there's little room.
pub fn in_short(value: Average) -> Text {
  tenths = (value + 5) / 10
  if tenths % 10 == 0 { "{tenths / 10}" } else { "{tenths / 10}.{tenths % 10}" }
}

pub fn nearest(value: Average) -> Score { (value + 50) / 100 }

expect average([]) is none and average([[]]) is none
expect average([[5, 5, 5], [2], []]) == 350
expect average([[4, 4, 5], [4, 4, 5], [4, 5, 5]]) == 444
expect average([[5], [5], [4]]) == 467
expect in_full(405) == "4.05" and in_short(400) == "4" and in_short(467) == "4.7"
expect nearest(349) == 3 and nearest(350) == 4
