// Registers that have aged, which the scenes of several features start from.
import ./cast { Cast, add_workshop, rate }

// Plays three years of tile repairs, and ends in June 2029. An x is a missed visit.
//
//                  new    1 season   2 seasons
//   Tazi    door   5      3 and 4    2
//           step   5      2          due
//   Bennani pool   4      x          4
//   Alami   wall   3      x          due
//
// Bennani has a ceiling too, which is timber, and was rated 1 at each of its first two ages.
pub fn three_years(edit cast: Cast) {
  (bennani, alami) = (add_workshop(cast.office, "Bennani"), add_workshop(cast.office, "Alami"))
  (door, step) = (cast.record("Door"), cast.record("Step"))
  (pool, wall) = (cast.record("Pool", by: bennani), cast.record("Wall", by: alami))
  ceiling = cast.record("Ceiling", by: bennani, craft: :timber)
  for (id, score) in [(door, 5), (step, 5), (pool, 4), (wall, 3), (ceiling, 1)] {
    rate(cast.salma, id, 0, score)
  }

  cast.skip_to("2028-06-01")
  for (id, score) in [(door, 3), (step, 2), (ceiling, 1)] { rate(cast.salma, id, 1, score) }
  rate(cast.omar, door, 1, 4)

  cast.skip_to("2029-06-01")
  for (id, score) in [(door, 2), (pool, 4)] { rate(cast.omar, id, 2, score) }
}

// Tazi's three repairs are rated 5, 1 and 1 after one season, and Bennani's 4, 4 and 4. Returns the
// six ids, in that order.
pub fn one_bad_season(edit cast: Cast) -> List<Text> {
  bennani = add_workshop(cast.office, "Bennani")
  finished_on = "2027-01-15"
  ids = ["Door", "Step", "Sill"].map(title => cast.record(title, finished_on: finished_on))
    + ["Pool", "Wall", "Arch"].map(
      title => cast.record(title, by: bennani, finished_on: finished_on)
    )
  cast.skip_to("2027-05-10")
  for i, score in [5, 1, 1, 4, 4, 4] { rate(cast.salma, ids[i], 1, score) }
  ids
}
