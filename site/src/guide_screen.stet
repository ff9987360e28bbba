// Explains ages, scores, rankings and losses, so that a workshop can see how it's judged.
import ../../share/ages { Age, days_new }
import ../../share/ranking { enough_repairs }
import ../../share/scores
import ./example { example_league }
import ./layout { Shell }
import ./league_board { LeagueBoard }
import ./stars { Star }

view GuideScreen() at "/guide" in Shell {
  var chosen_age: Age? = none

  <title>"How it works"</title>
  <header>
    <hgroup>
      <h1>"How it works"</h1>
      <p>
        "Any repair can look good on the day that it's finished. The rains show which were well made."
      </p>
    </hgroup>
  </header>
  <div class="columns">
    <div class="card stack">
      <h2>"Visits"</h2>
      <p>
        "A repair is new for {days_new} days. It's then visited each year between 1 May and 31 October, and its age is the number of rainy seasons behind it."
      </p>
      <p>
        "A season counts for work that was finished by 31 January. Later work waits for the next."
      </p>
      <p>
        "A review is dated on the day that it's saved. Whoever commissioned a repair can't rate it."
      </p>
      <p>"The workshop can reply from the next day, and its reply makes the review final."</p>
    </div>
    <div class="card stack">
      <h2>"Scores"</h2>
      for score in scores.best_first {
        <div class="score">
          <Star average={score * 100}/>
          <div class="two-lines">
            <strong>{scores.word(score)}</strong> <small>{scores.meaning(score)}</small>
          </div>
        </div>
      }
    </div>
    <div class="card stack">
      <h2>"Rankings"</h2>
      <p>
        "A ranking is for one craft at one age, and uses only the ratings that were made at that age."
      </p>
      <p>
        "Each repair counts once, however many architects rated it. A place that rests on fewer than {enough_repairs} is marked."
      </p>
      <p>
        "A missed visit is left empty. Nothing is carried forward or guessed. A visit that closed before its repair was recorded isn't counted as missed."
      </p>
      <p>"The office can strike out a wrong record. It stays on show, but no longer counts."</p>
    </div>
  </div>
  <div class="columns">
    <div class="card stack">
      <h2>"Losses"</h2>
      <p>
        "When work fails, the office ends its visits. The repair is then lost at each age that it would have reached, from the day that visit opens. Visits that it had already made or missed stay as they were."
      </p>
      <p>
        "A ranking shows each workshop's losses out of its repairs that were lost or rated at that age, as in “2 of 3 lost (67%)”. While some are still due, that share may yet fall."
      </p>
      <p>
        "A loss is never a score, so it changes no average or place. But an average is then only of the work that lasted, so its place is marked †, and its point in the chart is ringed."
      </p>
      <p>"Work that's gone for another cause, such as demolition, isn't lost."</p>
    </div>
    <div class="card stack">
      <h2>"Following up"</h2>
      <p>
        "A repair needs attention once any architect scores it 1 or 2 at its latest rated age. The office then ends its visits, or keeps watching it and leaves a note."
      </p>
      <p>
        "Failed work can be redone by any workshop. The replacement is a new repair, aged from its own finish date, and the old one's losses go on counting."
      </p>
    </div>
  </div>
  <section class="stack">
    <hgroup>
      <h2>"An example"</h2>
      <p>"These three workshops are made up. Choose an age, and watch the order change."</p>
    </hgroup>
    <LeagueBoard league={example_league()} chosen_age={edit @chosen_age}/>
  </section>
}
