// What the page says of the pieces that join the reef, and to a player who comes back.
import ./rules/reef { Coral, Reef, Visitor }
import ./words

pub const of_unreadable_save = "Your saved game couldn't be read, so this is a new one."

pub fn of_rounds_missed(count: Int) -> Text {
  "{words.counted(count, "round")} closed while you were away."
}

pub fn headline(coral: Coral) -> Text { "{coral.pattern.title} joins the reef" }

pub fn earnings(coral: Coral) -> Text {
  "{words.counted(coral.pearls, "pearl")} for {words.count(coral.stitches)} stitches, in {words.time(coral.elapsed_ms)}."
}

pub fn arrival(visitor: Visitor) -> Text { "The {visitor.title.lower_ascii()} has moved in." }

pub fn of_latest(reef: Reef) -> Text {
  coral = reef.corals[reef.corals.size - 1]
  with_newcomers("{headline(coral)}: {earnings(coral)}", reef, 1)
}

pub fn of_absence(reef: Reef, count: Int) -> Text {
  (pieces, pearls) =
    (words.counted(count, "piece"), words.counted(reef.latest_pearls(count), "pearl"))
  with_newcomers("{pieces} joined the reef for {pearls} while you were away.", reef, count)
}

fn with_newcomers(take text: Text, reef: Reef, count: Int) -> Text {
  for visitor in reef.newcomers(count: count) { text.add(" {arrival(visitor)}") }
  text
}
