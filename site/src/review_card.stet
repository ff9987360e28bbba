// One review and its reply, with the buttons that its reader may use. Its children go
// under the architect's words.
import calls
import icons { Icon }
import locale
import widgets/dialog
import ../../share/scores
import ../../src/reviews { ListedReview }
import ./reply_forms { NewReplyForm, RewordForm }
import ./review_form { CorrectionForm }
import ./stars { Star }
import ./typed { Typed }

pub view ReviewCard(review: ListedReview, children: view()) {
  live opinion = review.entry.opinion
  live decision = calls.deciding_on(review.entry)
  var is_correcting = false

  <article class="card review">
    if @is_correcting {
      <CorrectionForm entry={review.entry} on.close={@is_correcting = false}/>
    } else {
      <header>
        <Star average={@opinion.score * 100}/>
        <div class="two-lines">
          <strong>{scores.word(@opinion.score)}</strong>
          <small><Typed text={review.architect}/> ", {locale.date(review.made_on)}"</small>
        </div>
        if review.may_change {
          <button class="ghost small end" on.click={@is_correcting = true}>"Amend"</button>
          <button
            class="ghost small"
            on.click={
              if await dialog.confirm(
                "Withdraw your review?",
                accept: "Withdraw it",
                is_destructive: true,
              ) {
                await Server.reviews.withdraw(@decision.seen)
              }
            }
          >
            "Withdraw"
          </button>
        }
      </header>
      <p class="prose" dir="auto">{@opinion.remarks}</p>
      children()
      <Answer review={review}/>
    }
  </article>
}

view Answer(review: ListedReview) {
  var is_replying = false
  var is_rewording = false

  if review.reply is some(reply) {
    if @is_rewording {
      <RewordForm id={review.entry.id} words={reply.words} on.close={@is_rewording = false}/>
    } else {
      <div class="reply">
        <header>
          <Icon name={icons.corner_down_right}/>
          <small><Typed text={reply.head}/> " replied on {locale.date(reply.made_on)}"</small>
          if review.may_reply {
            <button class="ghost small end" on.click={@is_rewording = true}>"Reword"</button>
          }
        </header>
        <p class="prose" dir="auto">{reply.words}</p>
      </div>
    }
  } else if @is_replying {
    <NewReplyForm entry={review.entry} on.close={@is_replying = false}/>
  } else if review.may_reply {
    <button class="small start" on.click={@is_replying = true}>
      <Icon name={icons.reply}/>"Reply"
    </button>
  }
  if review.may_reply_from is some(day) {
    <small class="muted">"You can reply from {locale.date(day)}."</small>
  }
}
