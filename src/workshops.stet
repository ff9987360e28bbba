// The register of workshops, which the office keeps.
import calls { Edit, Seen }
import unicode
import server/backend { Staff, Tx, User }
import ./access
import ./account
import ./records { Profile, Workshop }
import ./state { State }

pub data ListedWorkshop { key id: Text, profile: Profile, heads: List<Text> }

export query list(user: User, db: State) -> List<ListedWorkshop> {
  listed = access.workshop_ids(db, user).map(id => describe(db, user, id))
  listed.sorted_by(workshop => unicode.name_key(workshop.profile.name))
}

export query get(user: User, db: State, id: Text) -> ListedWorkshop { describe(db, user, id) }

fn describe(db: State, user: User, id: Str) -> ListedWorkshop {
  profile = access.workshop(db, user, id).profile
  head_ids = db.heads.all_with_key(it => it.workshop, id).keys()
  ListedWorkshop { id, profile, heads: head_ids.map(head_id => account.name_of(db, head_id)) }
}

export mutation add(_: Staff, edit db: State, edit tx: Tx, profile: Profile) -> Text {
  id = tx.new_id()
  check_name_is_free(db, id, profile.name)
  db.workshops.insert(id, Workshop { profile })
  id
}

export mutation update(staff: Staff, edit db: State, id: Text, change: Edit<Profile>) -> Profile {
  saved = access.workshop(db, User.of_staff(staff), id).profile
  profile = change.over(saved)
  if profile.name != saved.name { check_name_is_free(db, id, profile.name) }
  db.workshops.put(id, Workshop { profile })
  profile
}

export mutation remove(staff: Staff, edit db: State, seen: Seen<ListedWorkshop>) {
  id = seen.value.id
  seen.check_unchanged(describe(db, User.of_staff(staff), id))
  if db.repairs.count_by(it => it.workshop, id) > 0 {
    fail calls.invalid("This workshop has repairs on record, so it can't be deleted.")
  }

  if db.heads.count_by(it => it.workshop, id) > 0 {
    fail calls.invalid("Someone still heads this workshop. Change that under People first.")
  }

  db.workshops.remove(id)
}

// This is stricter than the table's index. If that were as strict, a store that already had two
// such names wouldn't open.
fn check_name_is_free(db: State, id: Str, name: Str) {
  wanted = as_read(name)
  for (other_id, other) in db.workshops.all().to_list() {
    if other_id != id and as_read(other.profile.name) == wanted {
      fail calls.invalid("Another workshop has that name.", field: "name")
    }
  }
}

// A name's words, whatever their case and spacing. Arabic that's pasted often brings direction
// marks, which can't be seen, or letters in their joined forms.
fn as_read(name: Str) -> Text {
  visible = unicode.split_where(name, unicode.is_default_ignorable).join("")
  unicode.name_key(unicode.words(unicode.nfkc(visible)).join(" "))
}
