import test_tabs { css }
import server/scenarios
import ./cast { Cast, rate }
import ./main { play }

with scenarios, test_tabs

test "a repair that's gone is neither due nor missed, and its ratings still count" {
  play(() => {
    var cast = Cast()
    door = cast.record("Door")
    rate(cast.salma, door, 0, 2)
    cast.skip_to("2029-06-01")
    tab = cast.office.open_tab("/repairs/{door}")
    tab.click("End its visits")
    tab.type("Why", "Replaced")
    tab.click("End them")
    expect tab.is_visible("Its visits were ended on 1 Jun 2029: Replaced")
    expect rate(cast.salma, door, 2, 1) fails e
      and e.message == "The office has ended this repair's visits."

    cast.skip_to("2030-06-01")
    later = cast.office.open_tab("/visits")
    expect later.texts(css("[role=tab]")) == ["Due now (0)", "Coming up (0)", "Missed (1)"]
    later.click("Rankings")
    expect later.texts(css("td .average")) == ["2.00"]

    later.visit("/repairs/{door}")
    later.click("Resume its visits")
    expect later.texts(css(".timeline > li > .star")) == ["", "?", "–", "–", "2"]
  })
}

test "only the office ends a repair's visits, and not from a screen that's out of date" {
  play(() => {
    cast = Cast()
    seen = Seen.of(cast.office.send(Server.repairs.get(cast.record("Door"))).entry)
    retiring = Server.retiring.retire(seen, "Replaced")
    expect cast.driss.send(retiring) fails e and e.kind is :forbidden
    expect cast.salma.send(retiring) fails e and e.kind is :forbidden
    cast.office.send(retiring)
    expect cast.office.send(Server.retiring.resume(seen)) fails e and e.code == "changed_elsewhere"
  })
}
