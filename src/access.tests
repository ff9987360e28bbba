import calls { Edit, Seen }
import server/access_test { Customer }
import server/scenarios { Reply, TestClient, anonymous }
import server/two_worlds
import ../share/repair_details { Details }
import ./account
import ./attention
import ./cast {
  Cast, add_workshop, as_typed, details_of, rate, redo, reviews_of, seen_by, skip_to_tomorrow,
  to_replace, watch_first,
}
import ./logins { code_for, id_of, invited, move_to, signed_in }
import ./main { play }
import ./people { Post }
import ./photos
import ./pictures { attach, first_photo, png, upload }
import ./repairs
import ./replacements
import ./replies
import ./retiring
import ./reviews { Opinion, ReviewEntry }
import ./to_do

// This fails if a workshop head can see or change what's another's, or use what's only for the
// office. It finds each export by itself.
test "each route keeps workshops apart" with scenarios {
  set_time_limit(5m)
  access_test.run(play, set_up_users, [
    :shared("/_calls/account/join"),  // It refuses everyone.
    :shared("/_calls/reset/*"),
    :shared_reply("POST /_calls/rankings/leagues"),
  ])
}

// The test above lets a `:shared` route send anything. This one plays a scene twice, changing only
// a secret, and fails if any route then sends an outsider something different.
test "only the office can tell what someone's email address is" with scenarios {
  set_time_limit(5m)
  two_worlds.run(play, worlds => {
    (office, (bo, _)) = (signed_in("admin"), invited("bo", :architect))
    details = details_of("Door", add_workshop(office, "Tazi"), id_of(office, "admin"))
    entry = review_with_photo(bo, office.send(Server.repairs.add(details)), "It sticks.")
    ann = Post { name: "Ann", role: :head }
    _ = worlds.secretly_either(
      owner: office,
      outsiders: [bo, anonymous()],
      () => office.post_call(Server.people.invite("ann@example.com", ann)),
      () => office.post_call(Server.people.invite("amy@example.com", ann)),
    )

    pry([bo, anonymous()], entry)
  })
}

test "a head can't tell what was written in another workshop's review, or in its reply"
    with scenarios {
  set_time_limit(5m)
  two_worlds.run(play, worlds => {
    cast = Cast()
    (rival, door) = (rival_of(cast), cast.record("Door"))
    _ = worlds.secretly_either(
      owner: cast.salma,
      outsiders: [rival, anonymous()],
      () => review_and_reply(cast, door, "It sticks."),
      () => review_and_reply(cast, door, "It creaks."),
    )

    guess = Opinion { score: 3, remarks: "It sticks." }
    pry([rival, anonymous()], ReviewEntry {
      ..reviews_of(cast.salma, door)[0].entry,
      opinion: guess,
    })
  })
}

test "a head can't tell another workshop's repair's details, or why it was watched, ended and struck out"
    with scenarios {
  set_time_limit(5m)
  two_worlds.run(play, worlds => {
    cast = Cast()
    rival = rival_of(cast)
    entry = review_with_photo(cast.salma, cast.record("Door"), "It sticks.")
    first = details_of("Basin", cast.tazi, cast.karim_id)
    second = Details {
      ..details_of("Floor", cast.tazi, id_of(cast.office, "omar"), finished_on: "2027-02-10"),
      building: "Fondouk Nejjarine",
      quarter: "Rcif",
      notes: "Relaid twice.",
    }

    id = worlds
      .secretly_either(
        owner: cast.driss,
        outsiders: [rival, anonymous()],
        () => record_and_strike(cast, first, "Replaced"),
        () => record_and_strike(cast, second, "Collapsed"),
      )
      .text_at("entry.id")

    _ = rival.post_call(Server.repairs.get(id))
    _ = rival.post_call(Server.attention.notes(id))
    pry([rival, anonymous()], entry)
  })
}

fn record_and_strike(cast: Cast, details: Details, reason: Str) -> Reply {
  office = cast.office
  id = office.send(Server.repairs.add(details))
  rate(cast.salma, id, 0, 2)
  watch_first(office, reason)
  office.send(Server.retiring.retire(seen_by(office, id), reason, :other))
  office.send(Server.repairs.strike_out(seen_by(office, id), reason))
  office.post_call(Server.repairs.get(id))
}

test "a head can't tell which repair replaced theirs, or which one theirs replaces" with scenarios {
  set_time_limit(5m)
  two_worlds.run(play, worlds => {
    cast = Cast()
    rival = rival_of(cast)
    bennani = rival.send(Server.account.me()).workshop_id else never
    entry = review_with_photo(cast.salma, cast.record("Door"), "It sticks.")
    pool = cast.record("Pool", by: bennani, finished_on: "2027-02-01")
    cast.end_as_failed(pool)
    _ = worlds.secretly_either(
      owner: cast.driss,
      outsiders: [rival, anonymous()],
      () => redo_and_hand_back(cast, pool, bennani, "Basin", "2027-02-10"),
      () => redo_and_hand_back(cast, pool, bennani, "Floor", "2027-02-20"),
    )

    [first, last] = rival.send(Server.repairs.list()).map(it => it.entry.id) else never
    expect rival.send(Server.replacements.links(first)).replaced_by == :another_workshops
    expect rival.send(Server.replacements.links(last)).replaces == :another_workshops
    pry([rival, anonymous()], entry)
  })
}

// Tazi redoes Bennani's work, that fails too, and Bennani does it once more.
fn redo_and_hand_back(cast: Cast, failed_id: Str, bennani: Str, secret: Str, day: Str) -> Reply {
  id = redo(cast, failed_id, cast.tazi, day, title: secret)
  cast.office.send(Server.retiring.retire(cast.seen(id), "The {secret} sank", :failed))
  _ = redo(cast, id, bennani, "2027-03-01")
  cast.office.post_call(Server.repairs.get(id))
}

test "a head can't tell what another workshop's photographs show, or how many there are"
    with scenarios {
  set_time_limit(5m)
  two_worlds.run(play, worlds => {
    cast = Cast()
    (rival, door) = (rival_of(cast), cast.record("Door"))
    rate(cast.salma, door, 0, 3)
    id = reviews_of(cast.salma, door)[0].entry.id
    _ = worlds.secretly_either(
      owner: cast.driss,
      outsiders: [rival, anonymous()],
      () => cast.salma.post_call(Server.photos.add(id, upload(png()))),
      () => {
        // With four, the next is refused for a reason of its own.
        other_picture = concat([png(), "a crack"])
        for _ in 0..3 { attach(cast.salma, id, other_picture) }
        cast.salma.post_call(Server.photos.add(id, upload(other_picture)))
      },
    )

    pry([rival, anonymous()], reviews_of(cast.salma, door)[0].entry)
  })
}

// The first test knows a leak by a name, so it learns nothing from to_do/counts. Here a count that
// took in another workshop's reviews would differ.
test "a head can't tell whether another workshop has replied, even by their own count"
    with scenarios {
  set_time_limit(5m)
  two_worlds.run(play, worlds => {
    cast = Cast()
    rival = rival_of(cast)
    rate(cast.salma, cast.record("Pool", by: rival.send(Server.account.me()).workshop_id), 0, 4)
    entry = review_with_photo(cast.salma, cast.record("Door"), "It sticks.")
    skip_to_tomorrow()
    _ = worlds.secretly(
      owner: cast.driss,
      outsiders: [rival, anonymous()],
      () => cast.driss.post_call(Server.replies.add(Seen.of(entry), "It sticks.")),
    )

    expect rival.send(Server.to_do.counts()).replies == 1
    pry([rival, anonymous()], entry)
  })
}

// The head of a second workshop, Bennani.
fn rival_of(cast: Cast) -> TestClient {
  invited("Hassan", :head, workshop_id: add_workshop(cast.office, "Bennani")).0
}

fn review_with_photo(architect: TestClient, repair_id: Str, words: Str) -> ReviewEntry {
  rate(architect, repair_id, 0, 3, remarks: words)
  attach(architect, reviews_of(architect, repair_id)[0].entry.id, png())
  copy reviews_of(architect, repair_id)[0].entry
}

fn review_and_reply(cast: Cast, repair_id: Str, words: Str) -> Reply {
  entry = review_with_photo(cast.salma, repair_id, words)
  skip_to_tomorrow()
  cast.driss.post_call(Server.replies.add(Seen.of(entry), words))
}

// Has outsiders try a guess at a review. These calls need several inputs to agree, which the test
// wouldn't manage by itself.
fn pry(outsiders: [TestClient], guess: ReviewEntry) {
  ReviewEntry { id, opinion, photo_ids } = guess
  for outsider in outsiders {
    _ = outsider.get("/photos/{id.repair_id}/{id.age}/{id.architect_id}/{photo_ids[0]}")
    _ = outsider.post_call(Server.replies.add(Seen.of(guess), "Ha."))
    _ = outsider.post_call(Server.replies.reword(id, Edit.of(opinion.remarks, "Ha.")))
    _ = outsider.post_call(Server.reviews.correct(id, Edit.of(opinion, opinion)))
    _ = outsider.post_call(Server.photos.add(id, upload(png())))
    _ = outsider.post_call(Server.photos.remove(id, photo_ids[0]))
    _ = outsider.post_call(Server.reviews.withdraw(Seen.of(guess)))
  }
}

// What an architect may use comes after `except`, so that a route that's added later is refused
// too.
const refused_to_architects = """
  /_calls/people/* /_calls/replies/* /_calls/repairs/* /_calls/retiring/* /_calls/workshops/*
  /_calls/attention/* /_calls/replacements/* /_calls/quarters/*
  except /_calls/repairs/list /_calls/repairs/get /_calls/repairs/by_workshop
  /_calls/workshops/list /_calls/workshops/get /_calls/attention/list /_calls/attention/notes
  /_calls/replacements/links
  """

// This is called for each of two workshops, on one server. If the test can't make an export work,
// it prints a line to add here.
fn set_up_users(name: Str) -> Customer {
  (signed_out, office) = (invited("old-{name}").0, signed_in("admin"))
  expect signed_out.post("/_calls/sign_out", "").status() == 204
  ((architect, _), (leaver, leaver_id)) =
    (invited("architect-{name}", :architect), invited("left-{name}", :office))
  workshop_id = add_workshop(office, "Workshop {name}")
  (head, _) = invited(name, :head, workshop_id: workshop_id)
  _ = office.send(Server.repairs.add(details_of("Floor {name}", workshop_id, leaver_id)))
  door = office.send(Server.repairs.add(details_of("Door {name}", workshop_id, leaver_id)))
  for _ in 0..3 {
    step = office.send(Server.repairs.add(details_of("Step {name}", workshop_id, leaver_id)))
    rate(architect, step, 0, 2, remarks: "It rocks, {name}.")
  }

  review_twice(architect, door, name)
  show_photos(architect, head, door)
  reviewed = reviews_of(head, door)[0].entry
  skip_to_tomorrow()
  head.send(Server.replies.add(Seen.of(reviewed), "Thanks, {name}."))
  _ = head.send(
    Server.replies.reword(reviewed.id, Edit.of("Thanks, {name}.", "Thank you, {name}."))
  )
  follow_up(office, head, name)
  move_to(head, "moved-{name}", code_for(head, "moved-{name}"))
  Customer {
    people: [head],
    staff: [copy office, copy architect],  // They may see every workshop's records.
    staff_only: [
      "/_calls/attention/watch",
      "/_calls/people/*",
      "/_calls/photos/*",
      "/_calls/quarters/*",
      "/_calls/repairs/add",
      "/_calls/repairs/commissioners",
      "/_calls/repairs/update",
      "/_calls/repairs/strike_out",
      "/_calls/repairs/remove",
      "/_calls/replacements/add",
      "/_calls/retiring/*",
      "/_calls/reviews/add",
      "/_calls/reviews/correct",
      "/_calls/reviews/withdraw",
      "/_calls/workshops/add",
      "/_calls/workshops/update",
      "/_calls/workshops/remove",
    ],
    refused: [(signed_out, "/_calls/account/me"), (architect, refused_to_architects)],
    leavers: [(leaver, office.new_call(Server.people.set_disabled(leaver_id, true)))],
  }
}

// Leaves one repair that's watched, one that needs attention, and one that has been replaced.
fn follow_up(office: TestClient, head: TestClient, name: Str) {
  [watched, _, failed] = head.send(Server.attention.list()) else never
  office.send(Server.attention.watch(Seen.of(watched), "It's no worse, {name}."))
  expect head.send(Server.attention.notes(watched.entry.id)).size == 1

  id = failed.entry.id
  office.send(Server.retiring.retire(Seen.of(failed.entry), "It split, {name}.", :other))
  office.send(Server.retiring.correct_cause(seen_by(office, id), :failed))
  var redone = copy failed.entry.details
  redone.work.finished_on = office.send(Server.account.me()).today
  _ = office.send(Server.replacements.add(to_replace(seen_by(office, id)), as_typed(redone)))
  expect head.send(Server.replacements.links(id)).replaced_by is some(:shown(_))
}

// The test can't make up a review's id, so this shows it a withdrawal and a correction that work.
fn review_twice(architect: TestClient, repair_id: Str, name: Str) {
  rate(architect, repair_id, 0, 2, remarks: "The wrong door, {name}.")
  architect.send(Server.reviews.withdraw(Seen.of(reviews_of(architect, repair_id)[0].entry)))
  rate(architect, repair_id, 0, 3, remarks: "It sticks, {name}.")
  entry = reviews_of(architect, repair_id)[0].entry
  corrected = Opinion { score: 4, remarks: "Well hung, {name}." }
  _ = architect.send(Server.reviews.correct(entry.id, Edit.of(entry.opinion, corrected)))
}

// Nor can it make up a picture.
fn show_photos(architect: TestClient, head: TestClient, repair_id: Str) {
  id = reviews_of(architect, repair_id)[0].entry.id
  for _ in 0..2 { attach(architect, id, png()) }
  architect.send(Server.photos.remove(id, reviews_of(architect, repair_id)[0].entry.photo_ids[1]))
  expect head.get(first_photo(head, repair_id)).status() == 200
}
