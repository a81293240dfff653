// The score: a verse laid out in time, after it has been through the border. The sound and the
// picture are both made from it.
import ./notation { Mark, Sign }

// A mark's place in one round of the tune. `start` is in beats, and `sign` is as it's played.
pub data Place { glyph: Text, sign: Sign, start: Int, is_taken: Bool }

pub type Score { pub readonly places: List<Place>, pub readonly beats: Int }
  // The guards take every E past the border, and nothing else.
  claim every at, place in @places {
    place.is_taken == (place.sign is :e and @places[..at].any(earlier => earlier.sign is :post))
  }

  // Each mark starts when those before it have had their time, whether or not they were taken.
  claim every at, place in @places {
    place.start == @places[..at].sum(earlier => earlier.sign.beats())
  }
  claim @beats == @places.sum(place => place.sign.beats())

  // So places never overlap, and all are inside the round.
  claim every later in 0..@places.size {
    every earlier in 0..later {
      @places[earlier].start + @places[earlier].sign.beats() <= @places[later].start
    }
  }
  claim every place in @places {
    0 <= place.start and place.start + place.sign.beats() <= @beats
  }

// Whether there's a question mark from `from` on, before any letter, digit or line break.
spec fn question_comes_next(marks: [Mark], from: Size) -> Bool {
  any question in from..marks.size {
    marks[question].sign is :question and every between in from..question {
      marks[between].sign.pitch() is none and marks[between].sign is not :line_break
    }
  }
}

// For each mark, whether it's the last letter or digit before a question mark on its line.
fn question_ends(marks: [Mark]) -> List<Bool> {
  claim result.size == marks.size
  claim every at, mark in marks {
    result[at] == (mark.sign.pitch() is not none and question_comes_next(marks, at + 1))
  }

  var ends = List.filled(marks.size, false), is_asking = false
  for at, mark in reverse marks {
    invariant is_asking == question_comes_next(marks, at)

    if mark.sign is :question {
      is_asking = true
    } else if mark.sign is :e | :note(..) {
      ends[at] = is_asking
      is_asking = false
    } else if mark.sign is :line_break {
      is_asking = false
    }
  }

  ends
}

pub fn Score.of(marks: [Mark]) -> Score {
  // No mark is lost or added, and only one that has risen is changed.
  claim result.places.size == marks.size
  claim every at, mark in marks {
    result.places[at].glyph == mark.glyph
      and (result.places[at].sign == mark.sign) == (result.places[at].sign is not :risen(..))
  }

  // The last letter or digit of a question rises, unless it's an E or at the top. No other does.
  claim every at, mark in marks {
    (result.places[at].sign is :risen(..))
      == (mark.sign is :note(pitch, _)
        and pitch is not :g_sharp5
        and question_comes_next(marks, at + 1))
  }

  // It goes up one step, and keeps its length.
  claim every at, mark in marks {
    if result.places[at].sign is :risen(high, _) {
      mark.sign is :note(low, _) and notation.is_one_step(low, high)
    }
  }

  claim every at, mark in marks { result.places[at].sign.beats() == mark.sign.beats() }

  // No two notes are changed by one question mark, and none is changed without one.
  claim every at, mark in marks {
    if result.places[at].sign != mark.sign {
      any question in at + 1..marks.size {
        marks[question].sign is :question and every between in at + 1..question {
          result.places[between].sign == marks[between].sign
        }
      }
    }
  }

  ends_question = question_ends(marks)
  var places = List<Place>(), beats = 0, is_past_border = false
  for at, mark in marks {
    invariant is_past_border == places.any(place => place.sign is :post)
    invariant beats == places.sum(place => place.sign.beats())

    raised = if ends_question[at] { mark.sign.raised() } else { none }
    is_taken = is_past_border and mark.sign is :e
    places.push(Place { glyph: mark.glyph, sign: raised else mark.sign, start: beats, is_taken })
    beats += mark.sign.beats()
    if mark.sign is :post { is_past_border = true }
  }

  Score { places, beats }
}

// The places of each line, without the breaks between them.
pub fn Score.lines(self) -> List<[Place]> {
  claim result.flat_map(line => line) == @places.filter(place => place.sign is not :line_break)
  claim result.size == @places.count(place => place.sign is :line_break) + 1

  @places.split_where(place => place.sign is :line_break)
}

pub fn Score.taken_count(self) -> Int { @places.count(place => place.is_taken) }

pub fn Score.has_border(self) -> Bool { @places.any(place => place.sign is :post) }

pub fn Score.earns_stamp(self) -> Bool {
  claim result == every place in @places { place.sign is not :e }

  // A stamp is never given to a sentence that the guards have touched.
  claim if result { @taken_count() == 0 }

  not @places.any(place => place.sign is :e)
}
