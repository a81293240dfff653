// The poem: its verses, one after another. Each has a score of its own, so it begins at home and
// sounds the same wherever it stands. A sentence is a poem of one line.
import system
import unicode
import ./notation { Mark, TooLong }
import ./score { Place, Score }
import ./tune

// `start` is the beat of the whole sound at which the verse begins.
pub data Verse { score: Score, start: Int }

// A verse is two rounds, with six beats between them and 15 after.
spec fn verse_beats(round_beats: Int) -> Int { 2 * round_beats + 6 + 15 }

pub type Poem { pub readonly verses: List<Verse> = [], pub readonly beats: Int = 0 }
  // Each verse begins when those before it have had their time.
  claim every at, verse in @verses {
    verse.start == @verses[..at].sum(earlier => verse_beats(earlier.score.beats))
  }
  claim @beats == @verses.sum(verse => verse_beats(verse.score.beats))

fn Poem.add_verse(edit self, marks: [Mark]) {
  claim @beats == old @beats + verse_beats(marks.sum(mark => mark.sign.beats()))

  score = Score.of(marks)
  @verses.push(Verse { score, start: @beats })
  @beats += tune.total_beats(score)
}

fn ends_line(c: Char) -> Bool {
  c is '\n' | '\r' | '\u{b}' | '\u{85}' | '\u{2028}' | '\u{2029}'
}

// A text's lines without their endings, one at a time, so that a huge text can be refused before
// they've all been found. `rest` is none after the last.
type Lines { rest: Str? }

fn Lines.of(text: Str) -> Lines { Lines { rest: text } }

Lines is Iterator {
  fn next(edit self) -> Str? {
    rest = try @rest
    for (at, c) in unicode.char_indices(rest) {
      if not ends_line(c) { continue }
      ending_size = if rest[at..].starts_with("\r\n") { 2 } else { c.utf8_size() }
      @rest = rest[at + ending_size..]
      return rest[..at]
    }

    @rest = none
    rest
  }
}

// The lines of a verse that have been read so far, and how long they take to play once.
type Round { marks: List<Mark> = [], beats: Int = 0 }
  claim @beats == @marks.sum(mark => mark.sign.beats())

fn Round.add_line(edit self, take line: List<Mark>) {
  added = if @marks.is_empty() { line } else { [notation.line_break] + line }
  @beats += added.sum(mark => mark.sign.beats())
  @marks.append(added)
}

// Reads up to the next blank line that follows a verse, and returns none if no verse is left. Fails
// at the first line that takes the verse past `max_beats`, so a huge text is cheap to refuse.
fn read_verse(edit lines: Lines, max_beats: Size) -> List<Mark>? {
  claim if succeeds and result is some(marks) {
    verse_beats(marks.sum(mark => mark.sign.beats())) <= max_beats
  }

  var round = Round {}
  while lines.next() is some(line) {
    marks = notation.read(line, max_beats)
    if not marks.is_empty() {
      round.add_line(marks)
      if tune.beats_to_play(round.beats) > max_beats { fail TooLong {} }
    } else if not round.marks.is_empty() {
      break
    }
  }

  if round.marks.is_empty() { none } else { round.marks }
}

// Fails if the whole sound would last more than `max_beats`.
pub fn Poem.read(text: Str, max_beats: Size = system.no_limit) -> Poem {
  claim if succeeds { result.beats <= max_beats }

  var poem = Poem {}, lines = Lines.of(text)
  while read_verse(edit lines, max_beats - poem.beats) is some(marks) { poem.add_verse(marks) }
  poem
}

pub fn Poem.taken_count(self) -> Int { @verses.sum(verse => verse.score.taken_count()) }

pub fn Poem.has_border(self) -> Bool { @verses.any(verse => verse.score.has_border()) }

pub fn Poem.earns_stamp(self) -> Bool {
  claim result == every verse in @verses {
    every place in verse.score.places { place.sign is not :e }
  }

  // A stamp is never given to a poem that the guards have touched.
  claim if result { @taken_count() == 0 }

  @verses.all(verse => verse.score.earns_stamp())
}

pub fn Poem.lines(self) -> List<[Place]> { @verses.flat_map(verse => verse.score.lines()) }
