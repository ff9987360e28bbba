// Ways for scenes to put photographs on a review.
import calls
import codec
import server/scenarios { TestClient }
import ./cast { reviews_of }
import ./photos
import ./reviews { ReviewId }

// A picture of one pixel.
pub fn png() -> List<u8> {
  codec.from_base64(
    "iVBORw0KGgoAAAANSUhEUgAAAAEAAAABCAYAAAAfFcSJAAAADUlEQVR42mP8z8BQDwAEhQGAhKmMIQAAAABJRU5ErkJggg=="
  ) else never
}

pub fn upload(bytes: [u8]) -> calls.Upload<10_000_000> {
  calls.Upload { client_file_name: "a.png", client_content_type: "image/png", bytes }
}

pub fn attach(architect: TestClient, id: ReviewId, bytes: [u8]) {
  architect.send(Server.photos.add(id, upload(bytes)))
}

pub fn first_photo(reader: TestClient, repair_id: Str) -> Text {
  entry = reviews_of(reader, repair_id)[0].entry
  "/photos/{repair_id}/{entry.id.age}/{entry.id.architect_id}/{entry.photo_ids[0]}"
}
