fn mark(workshop_id: Str, repair_id: Str, age: Age, score: Score, craft: Craft = :tile) -> Mark {
  Mark { workshop_id, repair_id, craft, age, score }
}

fn lines(marks: [Mark], age: Age) -> List<Text> {
  rank(marks, :tile, age).map(Placing { place, standing } => {
    "{place} {standing.workshop_id} {scores.in_full(standing.average)} of {standing.repair_count}"
  })
}

expect lines([], 0).is_empty()

test "the order turns round with age, and a missed age gives no place" {
  marks = [
    mark("showy", "a", 0, 5),
    mark("steady", "b", 0, 4),
    mark("steady", "b", 1, 4),
    mark("steady", "b", 2, 4),
    mark("showy", "a", 2, 2),
    mark("showy", "c", 1, 5, craft: :timber),
  ]
  expect lines(marks, 0) == ["1 showy 5.00 of 1", "2 steady 4.00 of 1"]
  expect lines(marks, 1) == ["1 steady 4.00 of 1"]
  expect lines(marks, 2) == ["1 steady 4.00 of 1", "2 showy 2.00 of 1"]
}

test "a repair counts once however many rated it, and workshops that tie share a place" {
  marks = [
    mark("low", "d", 1, 2),
    mark("busy", "a", 1, 5),
    mark("busy", "b", 1, 1),
    mark("even", "c", 1, 3),
    mark("busy", "a", 1, 5),
  ]
  expect lines(marks, 1) == ["1 busy 3.00 of 2", "1 even 3.00 of 1", "3 low 2.00 of 1"]
}

type Few = Int where 0 <= it <= 2

// Works out a workshop's average in floating point, with none of the code above.
fn plain_average(drawn: [(Few, Few, Few, Score)], workshop: Int, age: Int) -> F64? {
  var total = 0.0, repair_count = 0.0
  for repair in 0..=2 {
    given = drawn.filter(it => it.0 == workshop and it.1 == repair and it.2 == age)
    if given.is_empty() { continue }
    total += F64(given.sum(it => it.3)) / F64(given.size)
    repair_count += 1.0
  }

  if repair_count == 0.0 { none } else { total / repair_count }
}

test "each average matches a plain model, to the nearest hundredth" (
  drawn: List<(Few, Few, Few, Score)>,
  age: Few,
) {
  marks = drawn.map(it => mark("{it.0}", "{it.0}-{it.1}", it.2, it.3))
  placings = rank(marks, :tile, age)
  for workshop in 0..=2 {
    found = placings.filter(it => it.standing.workshop_id == "{workshop}")
    if plain_average(drawn, workshop, age) is some(expected) {
      expect found.size == 1 and (F64(found[0].standing.average) - expected * 100.0).abs() < 0.501
    } else {
      expect found.is_empty()
    }
  }
}
