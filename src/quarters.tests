import calls { Edit }
import server/scenarios { TestClient, kill, start }
import ./cast { Cast, SmallCast, race, rate, reviews_of }
import ./main { play }
import ./people { id_of }
import ./records { Details, Profile }
import ./repairs { details_of }
import ./reviews { Opinion }
import ./workshops

with scenarios

// Moves Tazi to Batha, so that it's in none of the quarters that its repairs are in.
fn cast_in_batha() -> Cast {
  cast = Cast()
  move_workshop(cast.office, cast.tazi, "Batha")
  cast
}

fn move_workshop(office: TestClient, id: Str, quarter: Str) {
  saved = office.send(Server.workshops.get(id)).profile
  _ = office.send(Server.workshops.update(id, Edit.of(saved, Profile { ..saved, quarter })))
}

// Records new tile by Tazi, which the office commissioned, and returns the ids.
fn record_in(cast: Cast, quarter: Str, count: Size = 1) -> List<Text> {
  details = details_of("Door", cast.tazi, id_of(cast.office, "admin"), finished_on: "2027-02-25")
  List.filled_by(count, _ => cast.office.send(Server.repairs.add(Details { ..details, quarter })))
}

pub fn rename_as(
  user: TestClient,
  old_name: Str,
  new_name: Str,
  may_merge: Bool = false,
) -> Renamed {
  user.send(Server.quarters.rename(old_name, new_name, may_merge))
}

// Each repair's quarter, and then each workshop's.
fn saved_quarters(office: TestClient) -> List<Text> {
  office.send(Server.repairs.list()).map(it => it.entry.details.quarter)
    + office.send(Server.workshops.list()).map(it => it.profile.quarter)
}

test "each spelling is a quarter of its own, and only the chosen one is renamed" {
  play(() => {
    cast = cast_in_batha()
    spellings: List<Text> = ["blida", "Blida", "Blida ", "Blîda", "Blida\u{200f}", "El Blida"]
    for spelling in spellings { _ = record_in(cast, spelling, count: 2) }
    expect cast.office.send(Server.quarters.in_use()).sorted() == (spellings + ["Batha"]).sorted()

    chosen = spellings[each(0..spellings.size)]
    expect rename_as(cast.office, chosen, "Rcif")
      == Renamed { repairs: 2, workshops: 0, struck_out: 0 }
    expect saved_quarters(cast.office)
      == spellings.flat_map(it => List<Text>.filled(2, if it == chosen { "Rcif" } else { it }))
        + ["Batha"]
  })
}

test "a rename needs the office, and a new name that fits" {
  play(() => {
    cast = cast_in_batha()
    _ = record_in(cast, "Blida")
    for name in ["", "  ", "ج".repeat(101)] {
      body = "\{\"old_name\": \"Blida\", \"new_name\": \"{name}\", \"may_merge\": true}"
      reply = cast.office.post("/_calls/quarters/rename", body)
      expect reply.status() == 400 and reply.body.contains("in up to 100 characters")
    }

    expect rename_as(cast.office, "Blida", "Blida", may_merge: each(false, true)) fails e
      and e.message == "Enter a name that differs from the old one."
    for outsider in [cast.salma, cast.driss] {
      expect rename_as(outsider, "Blida", "Rcif") fails e and e.kind is :forbidden
      expect outsider.send(Server.quarters.in_use()) fails e and e.kind is :forbidden
    }

    expect saved_quarters(cast.office) == ["Blida", "Batha"]
    expect rename_as(cast.office, "Blida", "BLIDA").repairs == 1
    expect rename_as(cast.office, "BLIDA", "ج".repeat(100)).repairs == 1
    expect saved_quarters(cast.office) == ["ج".repeat(100), "Batha"]
  })
}

test "two quarters become one only if the office was told" {
  play(() => {
    cast = cast_in_batha()
    _ = (record_in(cast, "Blida"), record_in(cast, "Rcif"))
    taken = each("Rcif", "Batha")
    expect rename_as(cast.office, "Blida", taken) fails e and e.message.contains("come into use")
    expect saved_quarters(cast.office) == ["Blida", "Rcif", "Batha"]
    expect rename_as(cast.office, "Blida", taken, may_merge: true).repairs == 1
    expect cast.office.send(Server.quarters.in_use()) == ["Batha", "Rcif"]
  })
}

test "a struck-out repair keeps the old name, which is then no longer in use" {
  play(() => {
    cast = cast_in_batha()
    ids = record_in(cast, "Blida", count: 3)
    cast.office.send(Server.repairs.strike_out(cast.seen(ids[1]), "Recorded twice"))
    expect rename_as(cast.office, "Blida", "Rcif")
      == Renamed { repairs: 2, workshops: 0, struck_out: 1 }
    expect saved_quarters(cast.office) == ["Rcif", "Blida", "Rcif", "Batha"]
    expect cast.office.send(Server.quarters.in_use()) == ["Batha", "Rcif"]
    expect rename_as(cast.office, "Blida", "Rcif", may_merge: true) fails e
      and e.message.contains("no longer in use")
  })
}

test "a rename is saved whole or not at all, even if the server crashes or its disk fails" {
  play(() => {
    cast = cast_in_batha()
    _ = record_in(cast, "Batha", count: 3)
    same_call = cast.office.with_header("idempotency-key", "first-rename")
    _ = simulate(() => same_call.post_call(Server.quarters.rename("Batha", "Rcif", false)))
    kill()
    start([])
    found = saved_quarters(cast.office)
    expect found == ["Batha"; 4] or found == ["Rcif"; 4]
    expect rename_as(same_call, "Batha", "Rcif")
      == Renamed { repairs: 3, workshops: 1, struck_out: 0 }
    kill()
    start([])
    expect saved_quarters(cast.office) == ["Rcif"; 4]
  })
}

test "of two renames at once just one is saved, and a rating that's sent with them is too" {
  play(() => {
    SmallCast { office, salma, door, .. } = SmallCast()
    statuses = race([
      office.new_call(Server.quarters.rename("Talaa Seghira", "Blida", false)),
      office.new_call(Server.quarters.rename("Talaa Seghira", "Rcif", false)),
      salma.new_call(Server.reviews.add(door, 0, Opinion { score: 5, remarks: "Crisp." })),
    ])
    expect statuses == [200, 400, 200] or statuses == [400, 200, 200]
    expect saved_quarters(office)[0] == if statuses[0] == 200 { "Blida" } else { "Rcif" }
    expect reviews_of(office, door).size == 1
  })
}

test "a correction that's sent with a rename never brings the old name back" {
  play(() => {
    SmallCast { office, door, .. } = SmallCast()
    saved = office.send(Server.repairs.get(door)).entry.details
    statuses = race([
      office.new_call(Server.quarters.rename("Talaa Seghira", "Blida", false)),
      office.new_call(Server.repairs.update(door, Edit.of(saved, Details {
        ..saved,
        title: "Gate",
      }))),
    ])
    expect statuses == [200, 200] or statuses == [200, 400]
    title = if statuses[1] == 200 { "Gate" } else { "Door" }
    expect office.send(Server.repairs.get(door)).entry.details
      == Details { ..saved, title, quarter: "Blida" }
  })
}
