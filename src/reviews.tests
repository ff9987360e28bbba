import tasks
import server/scenarios { anonymous, kill, start }
import ./cast { Cast, rate, reviews_of }
import ./main { play }
import ./people
import ./records { Details, Work }
import ./repairs

with scenarios

const cracked = Opinion { score: 2, remarks: "Cracked." }

test "only an architect who didn't commission a repair can rate it, and only once a visit" {
  play(() => {
    cast = Cast()
    door = cast.record("Door")
    expect rate(cast.karim, door, 0, 5) fails e and e.message.starts_with("You commissioned this")
    expect rate(cast.office, door, 0, 5) fails e and e.message == "Only architects rate repairs."
    expect rate(cast.driss, door, 0, 5) fails e and e.message == "Only architects rate repairs."
    expect rate(anonymous(), door, 0, 5) fails e and e.kind is :signed_out

    rate(cast.salma, door, 0, 4)
    expect rate(cast.salma, door, 0, 1) fails e and e.message.starts_with("You've already reviewed")
    expect reviews_of(cast.driss, door).map(it => it.entry.opinion.score) == [4]
  })
}

test "a visit can't be made early, or filled in once it's been missed" {
  play(() => {
    var cast = Cast()
    door = cast.record("Door", finished_on: "2027-01-31")
    for (day, open_age) in [
      ("2027-03-02", some(0)),
      ("2027-03-03", none),
      ("2027-04-30", none),
      ("2027-10-31", some(1)),
      ("2027-11-01", none),
      ("2029-05-01", some(3)),
    ] {
      cast.skip_to(day)
      for age in 0..=4 {
        expect (rate(cast.salma, door, age, 3) fails _) == (open_age != age)
      }
    }

    expect reviews_of(cast.office, door).map(it => "{it.entry.id.age} on {it.made_on}")
      == ["0 on 2027-03-02", "1 on 2027-10-31", "3 on 2029-05-01"]
  })
}

test "only its author can change a review, and only until the visit closes" {
  play(() => {
    var cast = Cast()
    door = cast.record("Door")
    rate(cast.salma, door, 0, 5)
    first = reviews_of(cast.salma, door)[0].entry
    correction = Server.reviews.correct(first.id, Edit.of(first.opinion, cracked))
    for other in [cast.omar, cast.office, cast.driss] {
      expect not reviews_of(other, door)[0].may_change
      expect other.send(correction) fails e and e.message == "Only its author can change a review."
      expect other.send(Server.reviews.withdraw(Seen.of(first))) fails e and e.kind is :forbidden
    }

    expect cast.salma.send(correction) == cracked
    expect cast.salma.send(Server.reviews.withdraw(Seen.of(first))) fails e
      and e.code == "changed_elsewhere"

    cast.skip_to("2028-05-01")
    closed = reviews_of(cast.salma, door)[0]
    expect closed.entry.opinion == cracked and not closed.may_change
    expect cast.salma.send(
      Server.reviews.correct(first.id, Edit.of(cracked, first.opinion))
    ) fails e and e.message == "That visit has closed, so its reviews are final."
    expect cast.salma.send(Server.reviews.withdraw(Seen.of(closed.entry))) fails e
      and e.kind is :forbidden
  })
}

test "a rated repair can be renamed, but not redated or deleted" {
  play(() => {
    cast = Cast()
    door = cast.record("Door")
    rate(cast.salma, door, 0, 1)
    entry = cast.office.send(Server.repairs.get(door)).entry
    var redated = copy entry.details
    redated.work.finished_on = ages.date("2025-02-20")
    expect cast.office.send(Server.repairs.update(door, Edit.of(entry.details, redated))) fails e
      and e.message.contains("are fixed")
    expect cast.office.send(Server.repairs.remove(Seen.of(entry))) fails e
      and e.message.contains("has been rated")
    renamed = Details { ..entry.details, title: "Gate" }
    expect cast.office.send(Server.repairs.update(door, Edit.of(entry.details, renamed))) == renamed
  })
}

test "if the office names an architect as commissioner while they rate, just one succeeds" {
  play(() => {
    simulate(only: [], () => {
      cast = Cast()
      door = cast.record("Door")
      details = cast.office.send(Server.repairs.get(door)).entry.details
      work = Work { ..details.work, commissioner_id: people.id_of(cast.office, "salma") }
      requests = [
        cast.office.new_call(Server.repairs.update(door, Edit.of(details, Details {
          ..details,
          work,
        }))),
        cast.salma.new_call(Server.reviews.add(door, 0, cracked)),
      ]
      statuses = tasks.map_index(2, i => requests[i].send().status())
      expect statuses == [200, 403] or statuses == [400, 200]
    })
  })
}

test "a review is saved once, even if the server crashes or its disk fails" {
  play(() => {
    cast = Cast()
    door = cast.record("Door")
    same_call = cast.salma.with_header("idempotency-key", "first-review")
    _ = simulate(() => same_call.post_call(Server.reviews.add(door, 0, cracked)))
    same_call.send(Server.reviews.add(door, 0, cracked))
    kill()
    start([])
    expect reviews_of(cast.driss, door).map(it => it.entry.opinion) == [cracked]
  })
}
