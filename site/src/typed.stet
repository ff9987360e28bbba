// Something that a person typed. It takes its own direction, and leaves its neighbors in place.
import ../../share/direction

pub view Typed(text: Str) { <bdi>{direction.without_isolates(text)}</bdi> }
