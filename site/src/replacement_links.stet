// What a repair replaces, and what has replaced it.
import ../../src/replacements { Link, Links }
import ./typed { Typed }

pub view ReplacementLinks(links: Links, is_struck: Bool) {
  if links.replaces is some(link) {
    <LinkNotice
      words={if is_struck { "It was recorded as replacing" } else { "It replaces" }}
      link={link}
    />
  }
  if links.replaced_by is some(link) { <LinkNotice words="It was replaced by" link={link}/> }
}

view LinkNotice(words: Str, link: Link) {
  <div class="alert replacement">
    <span>
      match link {
        :shown(other) => {
          "{words} " <a href="/repairs/{other.id}"><Typed text={other.title}/></a>
          " (" <Typed text={other.workshop}/> ")."
        }
        :another_workshops => "{words} another workshop's repair."
      }
    </span>
  </div>
}
