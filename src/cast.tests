// The people whom most scenes need, and short ways to have them act.
//
// `Server.FILE.NAME(…)` makes the call that the page would. A client's `send` sends it and returns
// the result, or fails as it would on the page. `post_call` returns the whole reply.
import calls { Edit, ExportCall, Seen }
import tasks
import time
import server/scenarios { Call, TestClient, move_clock, wait }
import ../share/ages { Age, date }
import ../share/crafts { Craft }
import ../share/failed_repair { FailedRepair }
import ../share/repair_details { Details, Work }
import ../share/scores { Score }
import ./attention { Concern }
import ./logins { id_of, invited, signed_in }
import ./quarters { Renamed }
import ./rankings
import ./records { Profile }
import ./repairs { RepairEntry }
import ./replacements { Replacement }
import ./retiring
import ./reviews { ListedReview, Opinion, ReviewEntry }
import ./workshops

// Karim, Salma and Omar are architects, and Driss heads Tazi.
pub data Cast {
  office: TestClient,
  karim: TestClient,
  salma: TestClient,
  omar: TestClient,
  driss: TestClient,
  office_id: Text,
  karim_id: Text,
  tazi: Text,
}

pub fn Cast.new() -> Cast {
  office = signed_in("admin")
  (tazi, (karim, karim_id)) = (add_workshop(office, "Tazi"), invited("Karim", :architect))
  (salma, omar) = (invited("Salma", :architect).0, invited("Omar", :architect).0)
  driss = invited("Driss", :head, workshop_id: tazi).0
  Cast { office, karim, salma, omar, driss, office_id: id_of(office, "admin"), karim_id, tazi }
}

// Records a repair and returns its id. Unless the caller says otherwise, it's new tile by Tazi,
// which Karim commissioned.
pub fn Cast.record(
  self,
  title: Str,
  by: Text? = none,
  craft: Craft = :tile,
  finished_on: Str = "2027-02-20",
  commissioner_id: Text? = none,
) -> Text {
  details = details_of(
    title,
    by else @tazi,
    commissioner_id else @karim_id,
    craft: craft,
    finished_on: finished_on,
  )
  @office.send(Server.repairs.add(details))
}

// Records new doors by Tazi in that quarter, and returns their ids.
pub fn Cast.record_in(self, quarter: Str, count: Size = 1) -> List<Text> {
  details = details_of("Door", @tazi, @office_id, finished_on: "2027-02-25")
  List.filled_by(count, _ => @office.send(Server.repairs.add(Details { ..details, quarter })))
}

// Records a new door by Tazi, and returns Salma's review of it.
pub fn Cast.reviewed_door(self, score: Score, remarks: Str = "As seen.") -> ReviewEntry {
  door = @record("Door")
  rate(@salma, door, 0, score, remarks: remarks)
  copy reviews_of(@salma, door)[0].entry
}

pub fn Cast.end_as_failed(self, repair_id: Str) {
  @office.send(Server.retiring.retire(@seen(repair_id), "The tiles lifted", :failed))
}

pub fn Cast.seen(self, repair_id: Str) -> Seen<RepairEntry> { seen_by(@office, repair_id) }

// Has the office edit a repair as it is now, and returns what's saved.
pub fn Cast.edit_repair(self, repair_id: Str, make_edit: fn(edit Details)) -> Details {
  @office.send(repair_edit(@seen(repair_id), make_edit))
}

// Moves the clock on to that day. Everyone signs in again, since their sessions may have ended.
pub fn Cast.skip_to(edit self, day: Str) {
  move_clock(date(day).start_of_day() + 12h - Clock.now())
  wait(3s)
  (@office, @driss) = (signed_in("admin"), signed_in("driss"))
  (@karim, @salma, @omar) = (signed_in("karim"), signed_in("salma"), signed_in("omar"))
}

// Moves the clock to the next midnight, which sessions outlast. A whole day would set off the
// server's upkeep, which shifts the random session tokens that a test in two worlds compares.
pub fn skip_to_tomorrow() {
  move_clock(time.date(Clock.now()).start_of_day() + 24h - Clock.now())
  wait(3s)
}

// Just the office, Salma and one new repair of Tazi's. A race starts from this, since a longer
// set-up is tried in fewer orders.
pub data SmallCast { office: TestClient, salma: TestClient, salma_id: Text, tazi: Text, door: Text }

pub fn SmallCast.new() -> SmallCast {
  (office, (salma, salma_id)) = (signed_in("admin"), invited("Salma", :architect))
  tazi = add_workshop(office, "Tazi")
  door = office.send(Server.repairs.add(details_of("Door", tazi, id_of(office, "admin"))))
  SmallCast { office, salma, salma_id, tazi, door }
}

// Sends the requests at once, in many orders, and returns their statuses. That's all done again
// with each of them setting out a moment late.
pub fn race(requests: [Call]) -> List<Int> {
  late = each(0..=requests.size)
  simulate(only: [], () => {
    tasks.map_index(requests.size, i => {
      if i == late { wait(1ms) }
      requests[i].send().status()
    })
  })
}

// ## Workshops and repairs

pub fn add_workshop(office: TestClient, name: Str) -> Text {
  office.send(Server.workshops.add(Profile { name, quarter: "Talaa Kebira" }))
}

// A scene starts on 2027-03-01, when a repair with the default date is new.
pub fn details_of(
  title: Str,
  workshop_id: Str,
  commissioner_id: Str,
  craft: Craft = :tile,
  finished_on: Str = "2027-02-20",
) -> Details {
  work = Work { workshop_id, craft, finished_on: date(finished_on), commissioner_id }
  Details { title, building: "Dar Adiyel", quarter: "Talaa Seghira", work }
}

// A repair as that reader sees it now.
pub fn seen_by(reader: TestClient, repair_id: Str) -> Seen<RepairEntry> {
  Seen.of(reader.send(Server.repairs.get(repair_id)).entry)
}

// The call that edits a repair as it was seen, for a test that sends it late or in a race.
pub fn repair_edit(seen: Seen<RepairEntry>, make_edit: fn(edit Details)) -> ExportCall<Details> {
  var corrected = copy seen.value.details
  make_edit(edit corrected)
  Server.repairs.update(seen.value.id, Edit.of(seen.value.details, corrected))
}

// The age of each visit that the tile rankings count as missed.
pub fn missed_in_tile(cast: Cast) -> List<Age> {
  cast.driss.send(Server.rankings.leagues())[Int(Craft.tile)].contenders.flat_map(it => it.missed)
}

// ## Reviews

pub fn rate(
  architect: TestClient,
  repair_id: Str,
  age: Age,
  score: Score,
  remarks: Str = "As seen.",
) {
  architect.send(Server.reviews.add(repair_id, age, Opinion { score, remarks }))
}

pub fn reviews_of(reader: TestClient, repair_id: Str) -> List<ListedReview> {
  reader.send(Server.reviews.of_repair(repair_id))
}

// ## Watching

pub fn first_concern(office: TestClient) -> Seen<Concern> {
  Seen.of(office.send(Server.attention.list())[0])
}

pub fn watch_first(office: TestClient, note: Str) {
  office.send(Server.attention.watch(first_concern(office), note))
}

// ## Replacements and quarters

// Records a replacement, which Karim commissioned, and returns its id.
pub fn redo(
  cast: Cast,
  failed_id: Str,
  by: Str,
  finished_on: Str,
  title: Str = "Gate",
  craft: Craft = :tile,
) -> Text {
  details = details_of(title, by, cast.karim_id, craft: craft, finished_on: finished_on)
  cast.office.send(Server.replacements.add(to_replace(cast.seen(failed_id)), as_typed(details)))
}

pub fn to_replace(seen: Seen<RepairEntry>) -> Seen<FailedRepair> {
  Seen.of(FailedRepair(seen.value.id, seen.value.details, seen.value.ending))
}

// What the replacement's form sends if its quarter has been typed.
pub fn as_typed(details: Details) -> Replacement {
  Details { title, building, quarter, notes, work } = details
  Replacement { title, building, quarter, notes, work }
}

pub fn rename_as(
  user: TestClient,
  old_name: Str,
  new_name: Str,
  may_merge: Bool = false,
) -> Renamed {
  user.send(Server.quarters.rename(old_name, new_name, may_merge))
}
