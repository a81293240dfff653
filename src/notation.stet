// The notation: what each character of a sentence means as music.
import system
import unicode
import ./characters { Kind }

// The E major pentatonic scale, which has no semitones to clash. The home note's octaves are left
// out, so that a tune without its Es has nowhere to settle.
pub table Pitch | label: Str | semitones_above_home: Int {
  b3            | "B3"       | -5
  c_sharp4      | "C♯4"      | -3
  home          | "E4"       | 0
  f_sharp4      | "F♯4"      | 2
  g_sharp4      | "G♯4"      | 4
  b4            | "B4"       | 7
  c_sharp5      | "C♯5"      | 9
  f_sharp5      | "F♯5"      | 14
  g_sharp5      | "G♯5"      | 16
}

// The pitches of everything but E.
pub type AwayPitch = Pitch where it.semitones_above_home % 12 != 0

// The next pitch up, or none from the top. It steps over the home note, which is E's alone.
fn step_up(pitch: AwayPitch) -> AwayPitch? {
  for higher in Pitch.all[Int(pitch) + 1..] {
    if higher is not :home { return higher }
  }

  none
}

pub type Beats = Int where 0 <= it <= 4

// A note always takes time, so two never start together. The mixer has no headroom for that.
pub type NoteBeats = Int where 1 <= it <= 2

// What one character stands for. This alone decides how it's played and laid out.
pub type Sign =
  | e                            // the letter E
  | note(AwayPitch, NoteBeats)   // any other letter, or a digit
  | risen(AwayPitch, NoteBeats)  // a note that a question has raised, with its new pitch
  | post                         // a slash
  | question                     // a question mark
  | space                        // white space inside a line
  | line_break                   // what comes between two lines of a verse
  | rest(Beats)                  // anything else, which is sown but makes no sound

// Only a score raises a note.
pub type WrittenSign = Sign where it is not :risen(..)

// One character and its meaning. `glyph` is only for showing it as it was written.
pub data Mark { glyph: Text, sign: WrittenSign }

const consonant_beats = 1
const vowel_beats = 2
const post_beats = 3
const breath_beats = 1
const pause_beats = 3
const long_pause_beats = 4

pub fn Sign.beats(self) -> Beats {
  match self {
    :e => vowel_beats
    :post => post_beats
    :question => long_pause_beats
    :space => breath_beats
    :line_break => pause_beats
    :note(_, beats) | :risen(_, beats) => beats
    :rest(beats) => beats
  }
}

pub fn Sign.pitch(self) -> Pitch? {
  match self {
    :e => :home
    :note(pitch, _) | :risen(pitch, _) => pitch
    :post | :question | :space | :line_break | :rest(_) => none
  }
}

// Whether `high` is above `low`, with no pitch between them but home.
pub spec fn is_one_step(low: Pitch, high: Pitch) -> Bool {
  low.semitones_above_home < high.semitones_above_home and every between: Pitch {
    if low.semitones_above_home < between.semitones_above_home < high.semitones_above_home {
      between is :home
    }
  }
}

// What a sign becomes at the end of a question, or none if it stays as it is.
pub fn Sign.raised(self) -> Sign? {
  claim (result is not none) == (self is :note(pitch, _) and pitch is not :g_sharp5)
  claim if result is some(raised) {
    self is :note(low, beats)
      and raised is :risen(high, risen_beats)
      and is_one_step(low, high)
      and risen_beats == beats
  }

  :note(pitch, beats) = self else return none
  :risen(try step_up(pitch), beats)
}

// Letters that are often neighbors in English are near each other in pitch, so most tunes move by
// small steps, and "the" falls to the home note. Digits and other alphabets go round the scale.
fn pitch_of(letter: Char) -> AwayPitch {
  wandering: [AwayPitch; 6] = [:b3, :c_sharp4, :f_sharp4, :g_sharp4, :b4, :c_sharp5]
  match letter {
    'g' | 'j' | 'u' | 'y' => :b3
    'b' | 'd' | 'p' | 's' => :c_sharp4
    'l' | 'n' | 'r' => :f_sharp4
    'h' | 'i' | 'o' => :g_sharp4
    'c' | 'm' | 't' | 'v' => :b4
    'a' | 'f' | 'w' => :c_sharp5
    'k' | 'x' => :f_sharp5
    'q' | 'z' => :g_sharp5
    else => wandering[Int(letter) % wandering.size]
  }
}

// `plain` is a character in lower case, without its accents. `kind` decides the sign of one that
// the notation doesn't list.
fn sign_of(plain: Char, kind: Kind) -> WrittenSign {
  claim never panics
  claim (result is :e) == (plain == 'e')
  claim (result is :post) == (plain == '/')
  claim (result is :question) == (plain == '?')

  // Nothing that can be seen is trimmed from a line, or ends one.
  claim result is not :space | :line_break

  // E alone plays the home note, in any octave.
  claim (result.pitch() is some(pitch) and pitch.semitones_above_home % 12 == 0) == (plain == 'e')

  match plain {
    'e' => :e
    '/' => :post
    '?' => :question
    'a' | 'i' | 'o' | 'u' => :note(pitch_of(plain), vowel_beats)
    // A space only comes here if it's visible, as under an accent.
    ' ' | '-' => :rest(breath_beats)
    ',' | ';' | ':' | '‒' | '–' | '—' | '―' | '⸺' | '⸻' | '、' => :rest(pause_beats)
    '.' | '!' | '。' => :rest(long_pause_beats)
    else => match kind {
      :letter_or_digit => :note(pitch_of(plain), consonant_beats)
      :dash => :rest(breath_beats)
      :other => :rest(0)
    }
  }
}

const breath = Mark { glyph: " ", sign: :space }
pub const line_break = Mark { glyph: "\n", sign: :line_break }

fn read_mark(glyph: Str) -> Mark? {
  match characters.read(glyph) {
    :unseen => none
    :white_space => breath
    :plain(plain) => Mark { glyph, sign: sign_of(plain, characters.kind_of(plain)) }
  }
}

pub data TooLong {}

// Reads one line. Fails as soon as the marks last more than `max_beats`, so a huge line is cheap to
// refuse.
pub fn read(line: Str, max_beats: Size = system.no_limit) -> List<Mark> {
  claim if succeeds { result.sum(mark => mark.sign.beats()) <= max_beats }

  var marks = List<Mark>(), beats = 0, spaces = 0
  for glyph in unicode.graphemes(line) {
    invariant marks.sum(kept => kept.sign.beats()) == beats <= max_beats
    invariant spaces >= 0

    mark = read_mark(glyph) else continue

    // White space is only kept once something follows it, which leaves it out at the ends.
    if mark.sign is :space {
      if not marks.is_empty() { spaces += 1 }
      continue
    }

    if beats + spaces + mark.sign.beats() > max_beats { fail TooLong {} }
    for sown in 0..spaces {
      invariant marks.sum(kept => kept.sign.beats()) == beats + sown

      marks.push(breath)
    }

    marks.push(mark)
    beats += spaces + mark.sign.beats()
    spaces = 0
  }

  marks
}
