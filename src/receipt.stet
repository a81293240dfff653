// The guards' receipt, which the command prints, and the words that the packet shares with it.
import ./poem { Poem, Verse }
import ./score { Place, Score }
import ./sound

pub fn bells(count: Int) -> Text { count.with_noun("bell", "bells") }

pub fn contents(count: Int) -> Text { "Contents: {bells(count)}" }

pub const stamp = "Nothing to declare"

// Says what happened at the border, to a `subject` such as "sentence".
fn remark(subject: Str, earns_stamp: Bool, has_border: Bool, taken_count: Int) -> Text {
  if earns_stamp {
    "Not one E. The guards wave it through."
  } else if not has_border {
    "This {subject} never left home. A slash would put up a border post."
  } else if taken_count == 0 {
    "Every E stayed at home, so the guards had nothing to plant."
  } else {
    "Lifted at the border. They come up as bells the second time round."
  }
}

pub fn verse_remark(score: Score) -> Text {
  remark("sentence", score.earns_stamp(), score.has_border(), score.taken_count())
}

pub fn poem_remark(poem: Poem) -> Text {
  subject = if poem.lines().size > 1 { "poem" } else { "sentence" }
  remark(subject, poem.earns_stamp(), poem.has_border(), poem.taken_count())
}

data Time { minutes: Int, seconds: Int, tenths: Int }

fn time_of(beat: Size) -> Time {
  // It's exactly the time of the beat's first sample.
  claim (600 * result.minutes + 10 * result.seconds + result.tenths) * sound.sample_rate
    == 10 * beat * sound.beat_samples
  claim 0 <= result.seconds < 60 and 0 <= result.tenths < 10

  tenths = beat * (10 * sound.beat_samples / sound.sample_rate)
  Time { minutes: tenths / 600, seconds: tenths / 10 % 60, tenths: tenths % 10 }
}

pub fn heading(number: Int, verse: Verse) -> Text {
  time = time_of(verse.start)
  "Verse {number}, at {time.minutes}:{time.seconds.zero_pad(2)}.{time.tenths}"
}

// A line, with `in_its_place` for each letter that was taken.
pub fn spelled(line: [Place], in_its_place: Str) -> Text {
  line.map(place => if place.is_taken { in_its_place } else { place.glyph[..] }).join("")
}

// Later lines are indented to begin under the first.
fn round(title: Str, score: Score, in_its_place: Str) -> Text {
  title + score.lines().map(line => spelled(line, in_its_place)).join("\n" + " ".repeat(title.size))
}

// A letter as it's written and the note that it now plays, or none if it hasn't risen.
fn rise(place: Place) -> Text? {
  :risen(pitch, _) = place.sign else return none
  "{place.glyph} to {pitch.label}"
}

fn verse_text(score: Score) -> Text {
  var lines: List<Text> = [round("First round:  ", score, "_"), round("Second round: ", score, "❀")]
  rises = score.places.filter_map(place => rise(place))
  if not rises.is_empty() { lines.push("Rising: {rises.join(", ")}") }
  lines.push("{contents(score.taken_count())}. {verse_remark(score)}")
  if score.earns_stamp() { lines.push("Stamp: {stamp}") }
  lines.join("\n")
}

pub fn text(poem: Poem) -> Text {
  if poem.verses is [only] { return verse_text(only.score) }

  var verses = ""
  for at, verse in poem.verses {
    verses.add("{heading(at + 1, verse)}\n{verse_text(verse.score)}\n\n")
  }

  "{verses}In all: {poem.verses.size.with_noun("verse")}, {bells(poem.taken_count())}."
}
