// One repair, and its reviews at each age.
import locale
import ../../src/account
import ../../src/attention
import ../../src/repairs { ListedRepair }
import ../../src/replacements
import ../../src/reviews
import ./ending { EndingNotice }
import ./layout { Shell }
import ./repair_buttons { RepairButtons }
import ./replacement_links { ReplacementLinks }
import ./strike { StrikeNotice }
import ./timeline { Timeline }
import ./typed { Typed }
import ./watching { WatchNotes }

view RepairScreen(id: Text) at "/repairs/{id}" in Shell {
  live me = await Server.account.me()
  live repair = await Server.repairs.get(id)
  live written = await Server.reviews.of_repair(id)
  live notes = await Server.attention.notes(id)
  live links = await Server.replacements.links(id)
  live details = @repair.entry.details

  <title>{@details.title}</title>
  <header>
    <hgroup>
      <h1><Typed text={@details.title}/></h1>
      <p><Typed text={@details.building}/> ", " <Typed text={@details.quarter}/></p>
    </hgroup>
    if @me.role == :office and @repair.strike is none {
      <RepairButtons repair={@repair} is_replaced={@links.replaced_by is not none}/>
    }
  </header>
  if @repair.strike is some(struck) { <StrikeNotice strike={struck}/> }
  <Facts repair={@repair} is_architect={@me.role == :architect}/>
  if not @details.notes.is_blank() { <p class="prose" dir="auto">{@details.notes}</p> }
  if @repair.entry.ending is some(ended) {
    <EndingNotice ended={ended} schedule={@repair.schedule}/>
  }
  <ReplacementLinks links={@links} is_struck={@repair.strike is not none}/>
  if not @notes.is_empty() { <WatchNotes notes={@notes}/> }
  <section aria-label="Visits"><Timeline repair={@repair} reviews={@written}/></section>
}

view Facts(repair: ListedRepair, is_architect: Bool) {
  live work = repair.entry.details.work

  <dl class="facts">
    <div>
      <dt>"Workshop"</dt>
      <dd><a href="/workshops/{@work.workshop_id}"><Typed text={repair.workshop}/></a></dd>
    </div>
    <div><dt>"Craft"</dt><dd>{@work.craft.label}</dd></div>
    <div><dt>"Finished"</dt><dd>{locale.date(@work.finished_on)}</dd></div>
    <div>
      <dt>"Commissioned by"</dt>
      <dd><Typed text={repair.commissioner}/></dd>
      if is_architect and repair.is_my_commission {
        <dd><span class="badge">"Your commission"</span></dd>
      }
    </div>
  </dl>
}
