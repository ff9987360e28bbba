import calls { Seen }
import test_tabs { css }
import server/scenarios
import ./cast { Cast, add_workshop, rate, reviews_of }
import ./main { play }
import ./replies

with scenarios, test_tabs

const titles = css(".feed-row h2")

test "a head reads only their own workshop's reviews, newest first, and replies there" {
  play(() => {
    var cast = Cast()
    (door, step) = (cast.record("Door"), cast.record("Step"))
    pool = cast.record("Pool", by: add_workshop(cast.office, "Bennani"))
    expect cast.driss.open_tab("/reviews").is_visible("There are no reviews here yet.")
    rate(cast.salma, step, 0, 4)
    rate(cast.salma, pool, 0, 1)
    cast.skip_to("2028-05-02")
    rate(cast.omar, door, 1, 2)
    cast.skip_to("2028-05-03")

    tab = cast.driss.open_tab("/reviews")
    expect tab.texts(css(".feed-row h2, .feed-row .badge"))
      == ["Door", "After 1 rainy season", "Step", "When new"]

    // Only the recent review is counted beside the link.
    expect tab.texts(css("nav .badge")) == ["1"]
    tab.click(css(".feed-row:first-child button"))
    tab.type("Your reply", "The gutter leaks on it.")
    tab.click("Send the reply")
    expect tab.count(css("nav .badge")) == 0
    tab.click("No reply")
    expect tab.texts(titles) == ["Step"]
    tab.click("Replied")
    expect tab.texts(titles) == ["Door"]
  })
}

test "a reply brings an architect's old review back to the top" {
  play(() => {
    var cast = Cast()
    (door, step) = (cast.record("Door"), cast.record("Step"))
    rate(cast.salma, door, 0, 4)
    cast.skip_to("2027-03-02")
    rate(cast.omar, step, 0, 4)
    cast.skip_to("2027-03-03")
    cast.driss.send(Server.replies.add(Seen.of(reviews_of(cast.driss, door)[0].entry), "Thanks."))
    tab = cast.salma.open_tab("/reviews")
    expect tab.texts(titles) == ["Door", "Step"]
    tab.click("Mine")
    expect tab.texts(titles) == ["Door"]
  })
}

test "the second page starts where the first one ends" {
  play(() => {
    cast = Cast()
    for number in 1..=22 { rate(cast.salma, cast.record("{number}"), 0, 3) }
    tab = cast.office.open_tab("/reviews")
    expect tab.texts(titles).size == 20 and tab.texts(titles).last() == "3"
    tab.click("Next page")
    expect tab.texts(titles) == ["2", "1"]
    expect cast.office.send(Server.feed.page(:latest, 99)).number == 2
    expect cast.office.send(Server.feed.page(:latest, -1)).number == 1
  })
}
