import calls { Edit, Seen }
import test_tabs { css }
import server/scenarios { anonymous, becomes_true, kill, start }
import ./cast { Cast, SmallCast, add_workshop, race, rate, reviews_of }
import ./logins { invited }
import ./main { play }
import ./pictures { attach, first_photo, png, upload }
import ./replies
import ./reviews { Opinion }

with scenarios

test "a photograph outlasts a correction and a restart, and only its own workshop sees it" {
  play(() => {
    cast = Cast()
    id = cast.reviewed_door(3).id
    attach(cast.salma, id, png())
    opinion = reviews_of(cast.salma, id.repair_id)[0].entry.opinion
    _ = cast.salma.send(Server.reviews.correct(id, Edit.of(opinion, Opinion {
      ..opinion,
      score: 2,
    })))

    kill()
    start([])

    address = first_photo(cast.salma, id.repair_id)
    (rival, _) = invited("Hassan", :head, workshop_id: add_workshop(cast.office, "Bennani"))
    expect cast.driss.get(address).bytes() == png()
    expect rival.get(address).status() == 404 and anonymous().get(address).status() == 401

    cast.salma.send(Server.reviews.withdraw(Seen.of(reviews_of(cast.salma, id.repair_id)[0].entry)))
    expect cast.driss.get(address).status() == 404
  })
}

test "each address has its own photograph, and adding or removing one dates the review afresh" {
  play(() => {
    var cast = Cast()
    id = cast.reviewed_door(3).id
    pictures = [png(), concat([png(), "a crack"])]
    cast.skip_to("2027-03-02")
    for picture in pictures { attach(cast.salma, id, picture) }
    review = reviews_of(cast.driss, id.repair_id)[0]
    addresses = review.entry.photo_ids.map(it => "/photos/{id.repair_id}/0/{id.architect_id}/{it}")
    expect addresses.map(address => cast.driss.get(address).bytes()) == pictures
    expect "{review.made_on}" == "2027-03-02"

    cast.skip_to("2027-03-03")
    cast.salma.send(Server.photos.remove(id, review.entry.photo_ids[0]))
    expect addresses.map(address => cast.driss.get(address).status()) == [404, 200]
    expect "{reviews_of(cast.driss, id.repair_id)[0].made_on}" == "2027-03-03"
  })
}

test "removing a photograph that has already gone leaves the review's date alone" {
  play(() => {
    var cast = Cast()
    id = cast.reviewed_door(3).id
    attach(cast.salma, id, png())
    removal = Server.photos.remove(id, reviews_of(cast.salma, id.repair_id)[0].entry.photo_ids[0])
    cast.salma.send(removal)
    cast.skip_to("2027-03-20")
    cast.salma.send(removal)
    expect "{reviews_of(cast.driss, id.repair_id)[0].made_on}" == "2027-03-01"
  })
}

test "only its author adds to a review, up to four pictures, until it's answered" {
  play(() => {
    var cast = Cast()
    id = cast.reviewed_door(3).id
    expect attach(cast.omar, id, png()) fails e
      and e.message == "Only its author can change a review."
    expect attach(cast.salma, id, "<script>") fails e and e.message.starts_with("Choose a JPEG")
    for _ in 0..4 { attach(cast.salma, id, png()) }
    expect attach(cast.salma, id, png()) fails e and e.message == "A review can have 4 photographs."

    entry = reviews_of(cast.driss, id.repair_id)[0].entry
    removal = Server.photos.remove(id, entry.photo_ids[0])
    expect cast.driss.send(removal) fails e and e.kind is :forbidden
    cast.skip_to("2027-03-02")
    cast.driss.send(Server.replies.add(Seen.of(entry), "That crack is old."))
    expect cast.salma.send(removal) fails e and e.message.contains("has replied")
  })
}

test "of two photographs that are sent at once for the last place, just one is kept" {
  play(() => {
    SmallCast { salma, salma_id, door, .. } = SmallCast()
    rate(salma, door, 0, 3)
    id = ReviewId { repair_id: door, age: 0, architect_id: salma_id }
    for _ in 0..3 { attach(salma, id, png()) }
    adding = Server.photos.add(id, upload(png()))
    expect race([salma.new_call(adding), salma.new_call(adding)]).sorted() == [200, 400]
    expect reviews_of(salma, door)[0].entry.photo_ids.size == 4
  })
}

test "an architect adds a photograph, enlarges it and removes it" with test_tabs {
  play(() => {
    cast = Cast()
    door = cast.reviewed_door(3).id.repair_id
    tab = cast.salma.open_tab("/repairs/{door}")
    tab.add_file("crack.png", "image/png", png())
    tab.type(css("input[type=file]"), "crack.png")
    expect becomes_true(10s, () => tab.count(css(".photos img")) == 1)
    expect tab.attribute(css(".photos img"), "src") == first_photo(cast.salma, door)
    expect cast.driss.open_tab("/reviews").is_visible("See 1 photograph")

    tab.click("Enlarge photograph 1")
    expect tab.attribute(css("dialog img"), "src") == first_photo(cast.salma, door)
    tab.click("Close")
    tab.click("Remove photograph 1")
    tab.click("Remove it")
    expect tab.count(css(".photos img")) == 0
  })
}
