// A review's photographs. Its author can add and remove them for as long as they can correct it.
import icons { Icon }
import uploads
import extra/zoomable { Zoomable }
import widgets/dialog { Dialog }
import ../../share/direction { isolated }
import ../../share/limits { max_photos }
import ../../src/photos
import ../../src/reviews { ListedReview, ReviewId }

fn address(id: ReviewId, photo_id: Str) -> Url {
  "/photos/{id.repair_id}/{id.age}/{id.architect_id}/{photo_id}"
}

// This is outside the view, so that an upload goes on if the architect moves to another screen.
action attach(id: ReviewId, file: File) {
  overlap if running

  _ = await uploads.send(file, () => await Server.photos.add(id, file), group: id.repair_id)
}

pub view Gallery(review: ListedReview) {
  live id = review.entry.id
  live photo_ids = review.entry.photo_ids
  var open_at: Size? = none

  if not @photo_ids.is_empty() {
    <ul class="photos">
      for i, photo_id in @photo_ids key photo_id {
        <li>
          <button class="plain" aria-label="Enlarge photograph {i + 1}" on.click={@open_at = i}>
            <img src={address(@id, photo_id)} alt="" loading="lazy"/>
          </button>
          if review.may_change {
            <button
              class="icon small remove"
              aria-label="Remove photograph {i + 1}"
              on.click={
                if await dialog.confirm(
                  "Remove this photograph?",
                  accept: "Remove it",
                  is_destructive: true,
                ) {
                  await Server.photos.remove(@id, photo_id)
                }
              }
            >
              <Icon name={icons.x}/>
            </button>
          }
        </li>
      }
    </ul>
  }
  if review.may_change {
    <div>
      if @photo_ids.size < max_photos {
        <uploads.FileButton
          class="small"
          accept="image/*"
          on.files={for file in value { attach(@id, file) }}
        >
          <Icon name={icons.camera}/>
          "Add photographs"
        </uploads.FileButton>
      }
      <uploads.UploadList group={@id.repair_id}/>
    </div>
  }
  if @open_at is some(at) and @photo_ids.get(at) is some(photo_id) {
    <Dialog class="lightbox" aria-label="Photograph {at + 1}" on.close={@open_at = none}>
      <Zoomable
        label="Photographs"
        fills
        index={at}
        count={@photo_ids.size}
        on.swipe={@open_at = value}
      >
        <img src={address(@id, photo_id)} alt="The repair, as {isolated(review.architect)} saw it"/>
      </Zoomable>
      <button on.click={@open_at = none}>"Close"</button>
    </Dialog>
  }
}
