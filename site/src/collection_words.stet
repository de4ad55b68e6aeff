// How a collection is described, in the reader's language.
import messages
import ../../share/collection { Terms }

table Say                         | text: Literal? {
  places(count: Int)              | `{count, plural, one {# place} other {# places}}`
  terms(places: Text, weeks: Int) | `{places} · {weeks, plural, one {# week} other {# weeks}} on sale`
  part_of(name: Text)             | `Collection: {name}`
}

Say is translated

pub fn terms(given: Terms) -> Text { say(:terms(places(given.places), given.weeks)) }

pub fn part_of(name: Text) -> Text { say(:part_of(name)) }

pub fn places(count: Int) -> Text { say(:places(count)) }
