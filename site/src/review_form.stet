// The forms in which an architect writes a review and corrects one.
import drafts
import editing { Draft }
import widgets/toasts
import ../../share/ages { Age }
import ../../share/scores
import ../../src/reviews { ReviewEntry, Opinion }
import ./fields { FormButtons, LongField }
import ./stars { Star }

// It's often written on a phone in an alley, so what's typed is kept on the device until it's sent.
pub view NewReviewForm(repair_id: Text, age: Age) {
  var draft = Draft<Opinion>.blank()

  <form
    class="card"
    edits={edit @draft}
    key={age}
    on.submit={
      await Server.reviews.add(repair_id, age, form)
      form.reset()
      toasts.show("Your review has been saved.", kind: :success)
    }
  >
    <OpinionFields opinion={edit @draft}/>
    <drafts.Autosave name="review at age {age}"/>
    <footer><button class="primary">"Save my review"</button></footer>
  </form>
}

pub view CorrectionForm(entry: ReviewEntry, on.close) {
  var draft = Draft.of(entry.opinion)

  <form
    edits={edit @draft}
    key={entry.id.age}
    on.submit={
      await Server.reviews.correct(entry.id, form)
      on.close()
    }
  >
    <OpinionFields opinion={edit @draft}/>
    <FormButtons label="Save the correction" on.cancel={on.close()}/>
  </form>
}

view OpinionFields(edit opinion: Draft<Opinion>) {
  <fieldset class="scale">
    <legend>"How is the work today?"</legend>
    for score in scores.best_first {
      <label>
        <input
          type="radio"
          aria-label={scores.word(score)}
          value={score}
          checked={edit @opinion.score}
        />
        <Star average={score * 100}/>
        <span><strong>{scores.word(score)}</strong> <small>{scores.meaning(score)}</small></span>
      </label>
    }
  </fieldset>
  <LongField label="What you saw" value={edit @opinion.remarks} required/>
}
