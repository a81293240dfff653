// The guards' receipt, which the command prints.
import ./score { Score }

pub fn contents(score: Score) -> Text {
  "Contents: {score.taken_count().with_noun("bell", "bells")}"
}

pub const stamp = "Nothing to declare"

// Says what happened at the border.
pub fn remark(score: Score) -> Str {
  if score.earns_stamp() {
    "Not one E. The guards wave it through."
  } else if not score.has_border() {
    "This sentence never left home. A slash would put up a border post."
  } else if score.taken_count() == 0 {
    "Every E stayed at home, so the guards had nothing to plant."
  } else {
    "Lifted at the border. They come up as bells the second time round."
  }
}

// The sentence, with `in_its_place` for each letter that was taken.
pub fn sentence(score: Score, in_its_place: Str) -> Text {
  score.places.map(place => if place.is_taken { in_its_place } else { place.glyph[..] }).join("")
}

pub fn text(score: Score) -> Text {
  var lines: List<Text> = [
    "First round:  {sentence(score, "_")}",
    "Second round: {sentence(score, "❀")}",
    "{contents(score)}. {remark(score)}",
  ]
  if score.earns_stamp() { lines.push("Stamp: {stamp}") }
  lines.join("\n")
}
