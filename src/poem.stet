// The poem: its verses, one after another. Each has a score of its own, so it begins at home and
// sounds the same wherever it stands. A sentence is a poem of one line.
import system
import unicode
import ./notation { Mark, TooLong }
import ./score { Place, Score }
import ./tune

// `start` is the beat of the whole sound at which the verse begins.
pub data Verse { score: Score, start: Int }

pub type Poem { pub readonly verses: List<Verse> = [], pub readonly beats: Int = 0 }
  // Each verse begins when those before it have had two rounds, six beats between those and 15
  // after them.
  claim every at, verse in @verses {
    verse.start == @verses[..at].sum(earlier => 2 * earlier.score.beats + 6 + 15)
  }
  claim @beats == @verses.sum(verse => 2 * verse.score.beats + 6 + 15)

// Does nothing if there are no marks, so that a run of blank lines ends just one verse.
fn Poem.add_verse(edit self, marks: [Mark]) {
  claim @beats
    == old @beats + if marks.is_empty() { 0 } else { 2 * marks.sum(mark => mark.sign.beats()) + 21 }

  if marks.is_empty() { return }
  score = Score.of(marks)
  @verses.push(Verse { score, start: @beats })
  @beats += tune.total_beats(score)
}

fn ends_line(c: Char) -> Bool {
  c is '\n' | '\r' | '\u{b}' | '\u{85}' | '\u{2028}' | '\u{2029}'
}

// A text's lines, one at a time and without their endings. `rest` is none after the last.
type Lines { rest: Str? }

fn Lines.of(text: Str) -> Lines { Lines { rest: text } }

Lines is Iterator {
  fn next(edit self) -> Str? {
    rest = try @rest
    for (at, c) in unicode.char_indices(rest) {
      if not ends_line(c) { continue }
      ending_size = if rest[at..].starts_with("\r\n") { 2 } else { c.utf8_size() }
      @rest = rest[at + ending_size..]
      return rest[..at]
    }

    @rest = none
    rest
  }
}

// Fails at the first line that takes the whole sound past `max_beats`, so a huge text is cheap to
// refuse. That's also why the lines aren't listed first.
pub fn Poem.read(text: Str, max_beats: Size = system.no_limit) -> Poem {
  claim if succeeds { result.beats <= max_beats }

  var poem = Poem {}, verse = List<Mark>(), verse_beats = 0
  for line in Lines.of(text) {
    invariant verse_beats == verse.sum(mark => mark.sign.beats())
    invariant poem.beats + (if verse.is_empty() { 0 } else { 2 * verse_beats + 21 }) <= max_beats

    marks = notation.read(line, max_beats)
    if marks.is_empty() {
      poem.add_verse(verse)
      verse.clear()
      verse_beats = 0
      continue
    }

    added = if verse.is_empty() { marks } else { [notation.line_break] + marks }
    verse_beats += added.sum(mark => mark.sign.beats())
    if poem.beats + tune.beats_to_play(verse_beats) > max_beats { fail TooLong {} }
    verse.append(added)
  }

  poem.add_verse(verse)
  poem
}

pub fn Poem.taken_count(self) -> Int { @verses.sum(verse => verse.score.taken_count()) }

pub fn Poem.has_border(self) -> Bool { @verses.any(verse => verse.score.has_border()) }

pub fn Poem.earns_stamp(self) -> Bool {
  claim result == every verse in @verses {
    every place in verse.score.places { place.sign is not :e }
  }

  // A stamp is never given to a poem that the guards have touched.
  claim if result { @taken_count() == 0 }

  @verses.all(verse => verse.score.earns_stamp())
}

pub fn Poem.lines(self) -> List<[Place]> { @verses.flat_map(verse => verse.score.lines()) }
