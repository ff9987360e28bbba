import calls
import test_tabs { css }
import server/scenarios
import ./cast { Cast, add_workshop, details_of, rate }
import ./main { play }

with scenarios, test_tabs

test "a repair that's gone is neither due nor missed, and its ratings still count" {
  play(() => {
    var cast = Cast()
    door = cast.record("Door")
    rate(cast.salma, door, 0, 2)
    cast.skip_to("2029-06-01")
    tab = cast.office.open_tab("/repairs/{door}")
    tab.click("End its visits")
    tab.type("Why", "Replaced")
    tab.click("Another cause")
    tab.click("End them")
    expect tab.is_visible("Its visits were ended on 1 Jun 2029: Replaced")
    expect rate(cast.salma, door, 2, 1) fails e
      and e.message == "The office has ended this repair's visits."

    cast.skip_to("2030-06-01")
    later = cast.office.open_tab("/visits")
    expect later.texts(css("[role=tab]")) == ["Due now (0)", "Coming up (0)", "Missed (1)"]
    later.click("Rankings")
    expect later.texts(css("td .average")) == ["2.00"]

    later.visit("/repairs/{door}")
    later.click("Resume its visits")
    expect later.texts(css(".timeline > li > .star")) == ["", "?", "–", "–", "2"]
  })
}

test "only the office ends a repair's visits, and not from a screen that's out of date" {
  play(() => {
    cast = Cast()
    seen = cast.seen(cast.record("Door"))
    ending = Server.retiring.retire(seen, "Replaced", :other)
    expect cast.driss.send(ending) fails e and e.kind is :forbidden
    expect cast.salma.send(ending) fails e and e.kind is :forbidden
    cast.office.send(ending)
    expect cast.office.send(Server.retiring.resume(seen)) fails e and e.code == "changed_elsewhere"
  })
}

const notice = css(".ended strong, .ended p")

test "an ending needs a cause, and correcting that keeps its day" {
  play(() => {
    var cast = Cast()
    door = cast.record("Door")
    tab = cast.office.open_tab("/repairs/{door}")
    tab.click("End its visits")
    tab.type("Why", "It split")
    tab.click("End them")
    expect cast.seen(door).value.ending is none
    tab.click("The work failed")
    tab.click("End them")
    expect tab.texts(notice) == [
      "The work failed",
      "Its visits were ended on 1 Mar 2027: It split",
      "It counts as lost when new, and at every later age.",
    ]

    cast.skip_to("2027-03-09")
    for outsider in [cast.salma, cast.driss] {
      expect outsider.send(Server.retiring.correct_cause(cast.seen(door), :other)) fails e
        and e.kind is :forbidden
    }

    later = cast.office.open_tab("/repairs/{door}")
    later.click("Correct the cause")
    expect later.is_checked("The work failed")
    later.click("Another cause")
    later.click("Save the cause")
    expect cast.driss.open_tab("/repairs/{door}").texts(notice)
      == ["Another cause", "Its visits were ended on 1 Mar 2027: It split"]
  })
}

test "a repair is fixed for just as long as it stands as failed" {
  play(() => {
    cast = Cast()
    door = cast.record("Door")
    expect cast.office.send(Server.retiring.correct_cause(cast.seen(door), :failed)) fails e
      and e.message == "Its visits haven't been ended."

    cast.end_as_failed(door)
    bennani = add_workshop(cast.office, "Bennani")
    expect cast.edit_repair(door, it => { it.work.workshop_id = bennani }) fails e
      and e.message.starts_with("This repair has failed, so")
    expect cast.office.send(Server.repairs.remove(cast.seen(door))) fails e
      and e.message.starts_with("This repair has failed, so it can't be deleted.")

    if each(false, true) {
      cast.office.send(Server.retiring.resume(cast.seen(door)))
    } else {
      cast.office.send(Server.retiring.correct_cause(cast.seen(door), :other))
    }

    expect cast.edit_repair(door, it => { it.work.workshop_id = bennani })
      == details_of("Door", bennani, cast.karim_id)
    cast.office.send(Server.repairs.remove(cast.seen(door)))
  })
}
