// The score: a verse laid out in time, after it has been through the border. The sound and the
// picture are both made from it.
import ./notation { Mark, Sign }

// A mark's place in one round of the tune. `start` is in beats. `sign` is as it's played, so a note
// that has risen holds its new pitch.
pub data Place { glyph: Text, sign: Sign, start: Int, is_taken: Bool, has_risen: Bool }

pub type Score { pub readonly places: List<Place>, pub readonly beats: Int }
  // The guards take every E past the border, and nothing else.
  claim every at, place in @places {
    place.is_taken == (place.sign is :e and @places[..at].any(earlier => earlier.sign is :post))
  }

  // Each mark starts when those before it have had their time, whether or not they were taken.
  claim every at, place in @places {
    place.start == @places[..at].sum(earlier => earlier.sign.beats())
  }
  claim @beats == @places.sum(place => place.sign.beats())

  // So places never overlap, and all are inside the round.
  claim every later in 0..@places.size {
    every earlier in 0..later {
      @places[earlier].start + @places[earlier].sign.beats() <= @places[later].start
    }
  }
  claim every place in @places {
    0 <= place.start and place.start + place.sign.beats() <= @beats
  }

// For each mark, whether it's the last letter or digit before a question mark on its line.
fn question_ends(marks: [Mark]) -> List<Bool> {
  var ends = List.filled(marks.size, false), is_asking = false
  for at, mark in reverse marks {
    if mark.sign is :question {
      is_asking = true
    } else if mark.sign is :e | :note(..) {
      ends[at] = is_asking
      is_asking = false
    } else if mark.glyph == notation.line_break.glyph {
      is_asking = false
    }
  }

  ends
}

pub fn Score.of(marks: [Mark]) -> Score {
  // No mark is lost or added, and only one that has risen is changed.
  claim result.places.size == marks.size
  claim every at, mark in marks {
    result.places[at].glyph == mark.glyph
      and (result.places[at].sign == mark.sign) == not result.places[at].has_risen
  }

  ends_question = question_ends(marks)
  var places = List<Place>(), beats = 0, is_past_border = false
  for at, mark in marks {
    risen = if ends_question[at] { mark.sign.risen() } else { none }
    sign = risen else mark.sign
    is_taken = is_past_border and mark.sign is :e
    places.push(Place {
      glyph: mark.glyph,
      sign,
      start: beats,
      is_taken,
      has_risen: risen is not none,
    })

    beats += mark.sign.beats()
    if mark.sign is :post { is_past_border = true }
  }

  Score { places, beats }
}

// The places of each line, without the breaks between them.
pub fn Score.lines(self) -> List<[Place]> {
  claim result.flat_map(line => line) == @places.filter(place => place.glyph != "\n")
  claim result.size == @places.count(place => place.glyph == "\n") + 1

  @places.split_where(place => place.glyph == notation.line_break.glyph)
}

pub fn Score.taken_count(self) -> Int { @places.count(place => place.is_taken) }

pub fn Score.has_border(self) -> Bool { @places.any(place => place.sign is :post) }

pub fn Score.earns_stamp(self) -> Bool {
  claim result == every place in @places { place.sign is not :e }

  // A stamp is never given to a sentence that the guards have touched.
  claim if result { @taken_count() == 0 }

  not @places.any(place => place.sign is :e)
}
