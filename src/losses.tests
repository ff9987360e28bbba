// Repairs that have failed, and the visits that they lose.
import test_tabs { css }
import server/scenarios
import ../share/visits { Outcome }
import ./cast { Cast, rate }
import ./main { play }
import ./repairs
import ./retiring

with scenarios, test_tabs

fn outcomes(cast: Cast, repair_id: Str) -> List<Outcome> {
  cast.driss.send(Server.repairs.get(repair_id)).schedule.map(visit => visit.outcome)
}

test "a visit that's still open when the work fails is lost, and one that has closed is missed" {
  play(() => {
    var cast = Cast()
    (first, second) = (cast.commission("Door"), cast.commission("Step"))
    cast.skip_to("2027-10-31")
    cast.end_as_failed(first)
    cast.skip_to("2027-11-01")
    cast.end_as_failed(second)

    cast.skip_to("2028-04-30")
    expect outcomes(cast, first) == [:before_recorded, :lost]
    expect outcomes(cast, second) == [:before_recorded, :missed]
    cast.skip_to("2028-05-01")
    expect outcomes(cast, second) == [:before_recorded, :missed, :lost]

    cast.skip_to("2028-11-01")
    expect outcomes(cast, first) == [:before_recorded, :lost, :lost]
    cast.office.send(Server.retiring.resume(cast.seen(first)))
    expect outcomes(cast, first) == [:before_recorded, :missed, :missed, :to_come]
  })
}

test "a failed repair is marked, and its screen says from which age it's lost, once it is" {
  play(() => {
    var cast = Cast()
    (door, step) = (cast.record("Door"), cast.record("Step", finished_on: "2027-02-10"))
    rate(cast.salma, door, 0, 1)
    cast.end_as_failed(door)
    cast.office.send(Server.retiring.retire(cast.seen(step), "Demolished", :other))
    ended = "Its visits were ended on 1 Mar 2027: The tiles lifted"
    expect cast.driss.open_tab("/repairs/{door}").texts(css(".ended p")) == [ended]

    cast.skip_to("2029-05-01")
    tab = cast.driss.open_tab("/repairs/{door}")
    expect tab.texts(css(".ended p"))
      == [ended, "It counts as lost after 1 rainy season, and at every later age."]
    expect tab.texts(css(".timeline > li > .star")) == ["×", "×", "1"]
    row = css(".row-link, td .badge, td .star")
    for address in ["/repairs", "/workshops/{cast.tazi}"] {
      tab.visit(address)
      expect tab.texts(row) == ["Door", "Failed", "1", "×", "×", "Step"]
    }

    cast.office.send(Server.repairs.strike_out(cast.seen(door), "Wrong workshop"))
    tab.reload()
    expect tab.texts(row) == ["Door", "Struck out", "Step"]
    expect outcomes(cast, door) == [:rated(100)]
  })
}
