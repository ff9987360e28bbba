// One review, with the buttons that its reader may use.
import calls
import locale
import widgets/dialog
import ../../share/scores
import ../../src/reviews { ListedReview }
import ./review_form { CorrectionForm }
import ./stars { Star }

pub view ReviewCard(review: ListedReview) {
  live opinion = review.entry.opinion
  live decision = calls.deciding_on(review.entry)
  var is_correcting = false

  <article class="card review">
    if @is_correcting {
      <CorrectionForm entry={review.entry} on.close={@is_correcting = false}/>
    } else {
      <header>
        <Star average={@opinion.score * 100}/>
        <div class="two-lines">
          <strong>{scores.word(@opinion.score)}</strong>
          <small>"{review.architect}, {locale.date(review.made_on)}"</small>
        </div>
        if review.may_change {
          <button class="ghost small end" on.click={@is_correcting = true}>"Correct"</button>
          <button
            class="ghost small"
            on.click={
              if await dialog.confirm(
                "Withdraw your review?",
                accept: "Withdraw it",
                is_destructive: true,
              ) {
                await Server.reviews.withdraw(@decision.seen)
              }
            }
          >
            "Withdraw"
          </button>
        }
      </header>
      <p class="prose" dir="auto">{@opinion.remarks}</p>
    }
  </article>
}
