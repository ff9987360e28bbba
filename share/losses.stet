// How much of a workshop's work had failed by one age. This stands beside its average, and is never
// part of it.
pub type Percent = Int where 0 <= it <= 100

// One workshop's repairs in one craft, at one age.
pub data Tally { lost: Size, rated: Size, due: Size }

// To the nearest percent, with a half going up. It's none if nothing was lost or rated.
pub fn Tally.share_lost(self) -> Percent? {
  spec judged = Int(@lost) + @rated
  claim (result is none) == (judged == 0)
  claim if result is some(percent) {
    (2 * percent - 1) * judged <= 200 * @lost < (2 * percent + 1) * judged
  }

  whole = Int(@lost) + @rated
  if whole == 0 { return none }
  (Int(@lost) * 100 + whole / 2) / whole
}

// As in "2 of 3 lost (67%)".
pub fn Tally.describe_share(self) -> Text? {
  "{@lost} of {Int(@lost) + @rated} lost ({try @share_lost()}%)"
}
