// Photographs of what an architect saw. They're part of the review's row, so they fall under its
// rules, and go when it's withdrawn.
import calls
import server/backend { After, Request, Tx, User }
import server/backend_uploads { SavedFile }
import server/http
import server/private_rows { Private }
import ../share/ages { Age }
import ../share/limits { max_photos }
import ./access
import ./calendar
import ./records { Photo, ReviewKey }
import ./reviews { ReviewId }
import ./state { database, State }

export mutation add(_: User, id: ReviewId, photo: calls.Upload<10_000_000>) -> After<NewPhoto, ()> {
  run in background

  After(NewPhoto { id, photo })
}

data NewPhoto { id: ReviewId, photo: calls.Upload<10_000_000> }

NewPhoto is backend_uploads.Change {
  fn save(self, user: User, edit db: State, edit tx: Tx, file: SavedFile) {
    (key, today) = (@id.as_key(), calendar.today(tx.now))
    access.permit_change(db, user, key, today)
    if not file.is_picture() {
      fail calls.invalid("Choose a JPEG, PNG, GIF or WebP picture.")
    }

    var review = access.review(db, user, key)
    if review.photos.size >= max_photos {
      fail calls.invalid("A review can have {max_photos} photographs.")
    }

    review.photos.push(Photo { id: tx.new_id(), file: Private(review.remarks.owner, copy file) })
    review.made_on = today
    db.reviews.put(key, review)
  }
}

export mutation remove(user: User, edit db: State, edit tx: Tx, id: ReviewId, photo_id: Text) {
  (key, today) = (id.as_key(), calendar.today(tx.now))
  access.permit_change(db, user, key, today)
  var review = access.review(db, user, key)
  at = review.photos.find_where(photo => photo.id == photo_id) else return  // It's already gone.
  review.photos.remove(at)
  review.made_on = today
  db.reviews.put(key, review)
}

pub fn send(
  caller: http.SignedIn<Text>,
  edit out: http.Stream,
  request: Request,
  repair_id: Str,
  age: Age,
  architect_id: Str,
  id: Str,
) {
  key: ReviewKey = (repair_id, age, architect_id)
  folder = database.upload_folder()
  backend_uploads.send(request, caller, database.state(), folder, edit out, (db, user) => {
    review = access.review(db, user, key)
    photo = review.photos.first_where(it => it.id == id) else fail calls.not_found()
    access.open(db, user, photo.file)
  })
}
