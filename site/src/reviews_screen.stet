// The latest reviews and replies. This is where a workshop head reads theirs.
import extra/data_table/pagination { Pagination }
import widgets/tabs
import ../../share/ages
import ../../share/roles { Role }
import ../../src/account
import ../../src/feed { FeedItem, Filter }
import ./layout { Shell }
import ./review_card { ReviewCard }
import ./strike { StrikeNotice }
import ./typed { Typed }

table label_of(filter: Filter) -> Str {
  :latest     => "All"
  :mine       => "Mine"
  :unanswered => "No reply"
  :answered   => "Replied"
}

table introduction(role: Role) -> Str {
  :head => "What the architects have said about your workshop's repairs. You can reply to each from the next day."
  _     => "What the architects have seen, and what the workshops have answered."
}

view ReviewsScreen(edit show: Filter = :latest, edit page: Int = 1) at "/reviews" in Shell {
  live me = await Server.account.me()
  live found = await Server.feed.page(@show, @page)
  live filters = Filter.all.filter(filter => filter != :mine or @me.role == :architect)

  <title>"Reviews"</title>
  <header><hgroup><h1>"Reviews"</h1><p>{introduction(@me.role)}</p></hgroup></header>
  <tabs.Tabs
    id="reviews"
    aria-label="Reviews"
    items={@filters}
    selected={@show}
    on.select={(@show, @page) = (value, 1)}
  >
    view label(filter) { {label_of(filter)} }
  </tabs.Tabs>
  <tabs.Panel id="reviews" class="stack">
    if @found.items.is_empty() { <p class="empty">"There are no reviews here yet."</p> }
    for item in @found.items key item.review.entry.id {
      <FeedRow item={item} shows_workshop={@me.role != :head}/>
    }
    if @found.page_count > 1 {
      <Pagination page={@found.number} page_count={@found.page_count} on.change={@page = value}/>
    }
  </tabs.Panel>
}

view FeedRow(item: FeedItem, shows_workshop: Bool) {
  live id = item.review.entry.id
  live photo_count = item.review.entry.photo_ids.size

  <div class="feed-row">
    <div>
      <h2><a href="/repairs/{@id.repair_id}"><Typed text={item.title}/></a></h2>
      <p class="muted"><Typed text={item.building}/></p>
      if shows_workshop { <p class="muted"><Typed text={item.workshop}/></p> }
      <span class="badge">{ages.describe(@id.age)}</span>
    </div>
    <ReviewCard review={item.review}>
      if item.strike is some(struck) { <StrikeNotice strike={struck}/> }

      // Photographs are kept at their full size, which is too much for a page of twenty reviews.
      if @photo_count > 0 {
        <a href="/repairs/{@id.repair_id}">
          "See {@photo_count.with_noun("photograph", "photographs")}"
        </a>
      }
    </ReviewCard>
  </div>
}
