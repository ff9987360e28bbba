// The forms in which a workshop head replies to a review, and rewords the reply.
import calls
import editing { Draft }
import ../../src/records { Remarks }
import ../../src/replies
import ../../src/reviews { ReviewEntry, ReviewId }
import ./fields { FormButtons, LongField }

pub view NewReplyForm(entry: ReviewEntry, on.close) {
  live decision = calls.deciding_on(entry)

  <form
    on.submit={
      await Server.replies.add(@decision.seen, form)
      on.close()
    }
  >
    <LongField label="Your reply" name="words" required autofocus/>
    <FormButtons label="Send the reply" on.cancel={on.close()}/>
  </form>
}

pub view RewordForm(id: ReviewId, words: Remarks, on.close) {
  var draft = Draft.of(words)

  <form
    edits={edit @draft}
    key={id.age}
    on.submit={
      await Server.replies.reword(id, form)
      on.close()
    }
  >
    <LongField label="Your reply" value={edit @draft} required autofocus/>
    <FormButtons label="Save the reply" on.cancel={on.close()}/>
  </form>
}
