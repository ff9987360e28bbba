// A workshop's losses at one age, and the mark that they put on its place.
import ../../share/losses { Tally }

pub view LossFigures(tally: Tally) {
  live share = tally.describe_share()

  if @share is not none or tally.due > 0 {
    <div class="losses">
      if @share is some(words) { <span class.some-lost={tally.lost > 0}>{words}</span> }
      if @share is not none and tally.due > 0 { " · " }
      if tally.due > 0 { <span>"{tally.due} still due"</span> }
    </div>
  }
}

pub view LossMark(tip: Str = "With losses") {
  <span class="loss-mark" role="img" aria-label="With losses" data-tip={tip}>"†"</span>
}

// This goes under any list that has a mark in it.
pub view LossKey() {
  <small class="muted loss-key">
    <LossMark/>
    " Some of its repairs had failed by this age. The average and the place are only of those that were rated."
  </small>
}
