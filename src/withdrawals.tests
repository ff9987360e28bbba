// A repair whose reviews have all been withdrawn.
import calls { Edit, Seen }
import test_tabs { css }
import server/scenarios { TestClient, kill, start }
import ../share/ages { date }
import ../share/repair_details { Work }
import ./attention
import ./cast { Cast, SmallCast, add_workshop, race, rate, reviews_of, seen_by, watch_first }
import ./main { play }
import ./rankings
import ./repairs
import ./reviews

with scenarios

fn withdraw(architect: TestClient, repair_id: Str) {
  architect.send(Server.reviews.withdraw(Seen.of(reviews_of(architect, repair_id)[0].entry)))
}

const was_rated = "This repair has been rated"

test "a watched repair stays fixed when its review is withdrawn, and a lower score brings it back" {
  play(() => {
    var cast = Cast()
    bennani = add_workshop(cast.office, "Bennani")
    cast.skip_to("2027-05-10")
    door = cast.record("Door", finished_on: "2026-01-15", commissioner_id: cast.office_id)
    rate(cast.salma, door, 2, 2)
    watch_first(cast.office, "Tazi used cement.")
    withdraw(cast.salma, door)

    work = cast.seen(door).value.details.work
    for other in [
      Work { ..work, finished_on: date("2027-01-15") },
      Work { ..work, workshop_id: bennani },
      Work { ..work, craft: :timber },
      Work { ..work, commissioner_id: cast.karim_id },
    ] {
      expect cast.edit_repair(door, it => { it.work = other }) fails e
        and e.message.starts_with(was_rated)
    }

    expect cast.office.send(Server.repairs.remove(cast.seen(door))) fails e
      and e.message.starts_with(was_rated)
    _ = cast.edit_repair(door, it => { it.title = "Gate" })
    expect cast.office.send(Server.repairs.get(door)).schedule[2].outcome == :due
    expect cast.office.send(Server.rankings.leagues()).all(it => it.rankings.is_empty())

    rate(cast.salma, door, 2, 1)
    expect cast.office.send(Server.attention.list())
        .map(it => "{it.entry.details.title}: {it.worst.score}")
      == ["Gate: 1"]
  })
}

test "a withdrawn review fixes its own repair through a restart, which can still be struck out"
    with test_tabs {
  play(() => {
    cast = Cast()
    bennani = add_workshop(cast.office, "Bennani")
    [door, step] = ["Door", "Step"].map(it => cast.record(it, finished_on: "2027-02-25")) else never
    rate(cast.salma, door, 0, 4)
    withdraw(cast.salma, door)
    kill()
    start([])

    expect cast.edit_repair(door, it => { it.work.workshop_id = bennani }) fails e
      and e.message.starts_with(was_rated)
    expect cast.office.send(Server.repairs.remove(cast.seen(door))) fails e
      and e.message.starts_with(was_rated)
    expect cast.office.open_tab("/repairs/{door}").texts(css("main header .row > *"))
      == ["Edit", "End its visits", "Strike out"]
    cast.office.send(Server.repairs.strike_out(cast.seen(door), "Wrong workshop"))

    _ = cast.edit_repair(step, it => { it.work.workshop_id = bennani })
    cast.office.send(Server.repairs.remove(cast.seen(step)))
  })
}

test "a repair isn't deleted as its only review is withdrawn" {
  play(() => {
    SmallCast { office, salma, door, .. } = SmallCast()
    rate(salma, door, 0, 2)
    statuses = race([
      salma.new_call(Server.reviews.withdraw(Seen.of(reviews_of(salma, door)[0].entry))),
      office.new_call(Server.repairs.remove(seen_by(office, door))),
    ])
    expect statuses == [200, 400]
  })
}
