import test_tabs { css }
import server/scenarios { becomes_true }
import ./cast { Cast, rate }
import ./main { play }

with scenarios, test_tabs

const rows = css(".row-link, td:nth-child(5), .deadline > *")

test "during the rains only new repairs are due, and the most urgent comes first" {
  play(() => {
    var cast = Cast()
    _ = cast.record("Floor", finished_on: "2027-02-25")
    _ = cast.record("Step", finished_on: "2027-01-30")
    _ = cast.record("Basin", finished_on: "2026-08-01")
    tab = cast.salma.open_tab("/visits")
    expect tab.has_text(css(".seasons"), "Only new repairs are rated until 1 May 2027.")
    expect tab.texts(css("[role=tab]")) == ["Due now (2)", "Coming up (3)", "Missed (0)"]
    expect tab.texts(rows)
      == ["Step", "New", "1 Mar 2027", "Last day", "Floor", "New", "27 Mar 2027", "27 days left"]
    expect tab.texts(css(".urgent")) == ["Last day"]

    tab.click("Coming up (3)")
    expect tab.texts(css(".deadline")) == ["1 May 2027", "1 May 2027", "1 May 2028"]

    // Basin's first visit closed before it was recorded, so only Step's is missed.
    cast.skip_to("2027-03-02")
    later = cast.salma.open_tab("/visits")
    later.click("Missed (1)")
    expect later.texts(rows) == ["Step", "New", "1 Mar 2027"]
  })
}

test "after the rains a repair is due again, until any architect has rated it" {
  play(() => {
    var cast = Cast()
    basin = cast.record("Basin", finished_on: "2025-08-01")
    _ = cast.record("Floor", finished_on: "2027-02-25")
    cast.skip_to("2027-10-22")
    (salmas, karims) = (cast.salma.open_tab("/visits"), cast.karim.open_tab("/visits"))
    expect salmas.has_text(css(".seasons"), "can be rated until 31 October 2027.")
    expect salmas.texts(css(".seasons .now")) == ["Oct"]
    expect salmas.texts(rows) == ["Basin", "2 seasons", "31 Oct 2027", "10 days left"]
    expect salmas.texts(css("nav .badge")) == ["1"]
    expect karims.is_visible("10 days left · your commission")
      and karims.count(css("nav .badge")) == 0

    rate(cast.omar, basin, 2, 4)
    expect becomes_true(15s, () => salmas.is_visible("No visit is due today."))
    expect salmas.count(css("nav .badge")) == 0
  })
}

test "when the rains come back, the next visits are those of the following May" {
  play(() => {
    var cast = Cast()
    cast.skip_to("2027-11-01")
    tab = cast.driss.open_tab("/visits")
    expect tab.has_text(css(".seasons"), "Only new repairs are rated until 1 May 2028.")
    expect tab.texts(css(".seasons .dry")) == ["May", "Jun", "Jul", "Aug", "Sep", "Oct"]
  })
}
