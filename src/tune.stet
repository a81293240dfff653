// The tune: what sounds, and when, in both rounds of a score. All times are in beats.
import ./notation { Pitch, Sign }
import ./score { Place, Score }

pub type Voice = silence | pluck(Pitch) | knock | bell

// A sound that begins at `start`, and has died away by `end`.
pub data Cue { voice: Voice, start: Int, end: Int }

pub const string_beats = 6
pub const bell_beats = 15

// The pause between the rounds, which lets the last string die away.
const interval_beats = string_beats

pub fn second_round_start(score: Score) -> Int { score.beats + interval_beats }

// The length of both rounds, with time for a last bell to die away.
pub fn beats_to_play(round_beats: Int) -> Int { 2 * round_beats + interval_beats + bell_beats }

pub fn total_beats(score: Score) -> Int { beats_to_play(score.beats) }

fn voice_of(sign: Sign) -> Voice {
  claim every pitch: Pitch { (result == :pluck(pitch)) == (sign.pitch() == some(pitch)) }
  claim (result is :knock) == (sign is :post)
  claim (result is :silence) == (sign is :question | :space | :line_break | :rest(..))

  match sign {
    :e => :pluck(:home)
    :note(pitch, _) | :risen(pitch, _) => :pluck(pitch)
    :post => :knock
    :question | :space | :line_break | :rest(_) => :silence
  }
}

// Whether the string that's plucked at place `at` is stilled at `end`: after six beats, or for the
// next E if that comes sooner.
spec fn is_stilled_at(places: [Place], at: Int, end: Int) -> Bool {
  if not 0 <= at < places.size { return false }
  end <= places[at].start + 6
    and (every later in at + 1..places.size {
      if places[later].sign is :e { end <= places[later].start }
    })
    and (end == places[at].start + 6 or any later in at + 1..places.size {
      places[later].sign is :e and end == places[later].start
    })
}

// When each place's sound ends. Strings ring on over later notes, but are stilled for every E. So
// a taken E leaves real silence, and its neighbors sound the same whether or not it's taken.
fn ring_ends(score: Score) -> List<Int> {
  claim result.size == score.places.size
  claim every at, place in score.places {
    place.start + place.sign.beats() <= result[at] <= place.start + string_beats
  }

  claim every later, place in score.places {
    if place.sign is :e {
      every earlier in 0..later { result[earlier] <= place.start }
    }
  }

  claim every at in 0..result.size { is_stilled_at(score.places, at, result[at]) }

  var ends = List.filled(score.places.size, 0), next_e = second_round_start(score)
  for at, place in reverse score.places {
    invariant every i in 0..at {
      score.places[i].start + score.places[i].sign.beats() <= next_e
    }

    invariant every i in at..ends.size {
      score.places[i].start + score.places[i].sign.beats()
        <= ends[i]
        <= score.places[i].start + string_beats
    }

    invariant every later in at..ends.size {
      if score.places[later].sign is :e {
        next_e <= score.places[later].start
          and every earlier in at..later { ends[earlier] <= score.places[later].start }
      }
    }

    invariant next_e == score.beats + interval_beats or any later in at..ends.size {
      score.places[later].sign is :e and next_e == score.places[later].start
    }

    invariant every i in at..ends.size { is_stilled_at(score.places, i, ends[i]) }

    ends[at] = min(place.start + string_beats, next_e)
    if place.sign is :e { next_e = place.start }
  }

  ends
}

fn first_time(place: Place, end: Int) -> Cue {
  Cue {
    voice: if place.is_taken { :silence } else { voice_of(place.sign) },
    start: place.start,
    end,
  }
}

fn second_time(place: Place, end: Int, delay: Int) -> Cue {
  start = delay + place.start
  if place.is_taken { return Cue { voice: :bell, start, end: start + bell_beats } }
  Cue { voice: voice_of(place.sign), start, end: delay + end }
}

spec fn is_home(voice: Voice) -> Bool {
  voice is :pluck(pitch) and pitch.semitones_above_home % 12 == 0
}

// What keeps sounds from piling up: at most one starts in a beat, none starts in the beat after a
// bell, and each lasts a beat or more but not past its voice's limit. "No sentence can clip", in
// sound.tests, finds the loudest pile that this allows.
pub spec fn has_headroom(cues: [Cue]) -> Bool {
  (every cue in cues {
    if cue.voice is not :silence {
      1 <= cue.end - cue.start <= if cue.voice is :bell { bell_beats } else { string_beats }
    }
  })
    and every later in 0..cues.size {
      every earlier in 0..later {
        if cues[earlier].voice is not :silence {
          cues[later].start - cues[earlier].start
            >= if cues[earlier].voice is :bell { 2 } else { 1 }
        }
      }
    }
}

// One cue for each place in the first round, and then one for each in the second.
pub fn cues(score: Score) -> List<Cue> {
  spec size = score.places.size
  claim result.size == 2 * size

  // Every mark keeps its time in both rounds.
  claim every at, place in score.places {
    result[at].start == place.start and result[size + at].start == score.beats + 6 + place.start
  }

  // A taken E is silent and then a bell. Any other mark sounds as it's written, both times.
  claim every at, place in score.places {
    if place.is_taken {
      result[at].voice is :silence and result[size + at].voice is :bell
    } else {
      result[at].voice == voice_of(place.sign) and result[size + at].voice == voice_of(place.sign)
    }
  }

  // Only an E that stayed at home plays the home note, in any octave.
  claim every at, place in score.places {
    is_home(result[at].voice) == (place.sign is :e and not place.is_taken)
      and is_home(result[size + at].voice) == (place.sign is :e and not place.is_taken)
  }

  // A string rings for as long as it may, and that's never less than its mark's own time.
  claim every at, place in score.places {
    is_stilled_at(score.places, at, result[at].end)
      and result[at].end >= place.start + place.sign.beats()
  }

  // A bell rings for 15 beats. Any other sound lasts as long the second time as it did the first.
  claim every at, place in score.places {
    result[size + at].end - result[size + at].start
      == if place.is_taken { 15 } else { result[at].end - result[at].start }
  }

  // The first round has died away when the second begins.
  claim every at in 0..size { result[at].end <= score.beats + 6 }

  // There are as many bells as the packet says.
  claim result.count(cue => cue.voice is :bell) == score.taken_count()

  // Nothing else rings into the silence that a taken E leaves.
  claim every hole in score.places {
    every cue in result {
      if hole.is_taken and cue.voice is not :silence {
        cue.end <= hole.start or cue.start >= hole.start + hole.sign.beats()
      }
    }
  }

  // The mixer gets the cues in order, and the end of the file cuts none of them off.
  claim every at in 1..result.size { result[at - 1].start <= result[at].start }
  claim every cue in result { 0 <= cue.start <= cue.end <= total_beats(score) }

  claim has_headroom(result)

  ends = ring_ends(score)
  delay = second_round_start(score)
  var first = List<Cue>(), second = List<Cue>()
  for at, place in score.places {
    first.push(first_time(place, ends[at]))
    second.push(second_time(place, ends[at], delay))
  }

  first + second
}
