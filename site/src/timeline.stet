// A repair's visits, from the latest back to when it was new, each with its reviews.
import locale
import ../../share/ages
import ../../share/visits { Visit }
import ../../src/repairs { ListedRepair }
import ../../src/reviews { ListedReview }
import ./gallery { Gallery }
import ./review_card { ReviewCard }
import ./review_form { NewReviewForm }
import ./stars { OutcomeStar }

pub view Timeline(repair: ListedRepair, reviews: List<ListedReview>) {
  <ol class="timeline">
    for visit in repair.schedule.reversed() {
      <li>
        <OutcomeStar outcome={visit.outcome}/>
        <div class="stack">
          <hgroup><h2>{ages.describe(visit.age)}</h2><p>{standing(visit)}</p></hgroup>
          if visit.outcome == :due and repair.is_my_commission {
            <p class="alert">
              "You commissioned this repair, so another architect has to rate it."
            </p>
          }
          for review in reviews
              if review.entry.id.age == visit.age
              key review.entry.id.architect_id {
            <ReviewCard review={review}><Gallery review={review}/></ReviewCard>
          }
          if repair.may_rate_at == visit.age {
            <NewReviewForm repair_id={repair.entry.id} age={visit.age}/>
          }
        </div>
      </li>
    }
  </ol>
}

fn standing(visit: Visit) -> Text {
  (opens, closes) = (locale.date(visit.window.opens), locale.date(visit.window.closes))
  match visit.outcome {
    :rated(_) => "{opens} to {closes}"
    :due => "Due now, until {closes}"
    :missed => "Nobody rated it between {opens} and {closes}, so this age stays empty."
    :lost => "Lost, since the work had failed."
    :before_recorded => "Before it was recorded"
    :to_come => "Opens on {opens}"
  }
}
