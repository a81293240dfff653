// The instruments, and the mixer that plays a tune's cues on them.
import math { pi, tau }
import ./notation { Pitch }
import ./poem { Poem }
import ./tune { Cue, Voice }

pub const sample_rate = 44_100
pub const beat_samples = sample_rate / 5

const home_hertz = 329.627_557

// A sound is faded out over its last 80 ms, so that it doesn't end with a click.
const release_samples = sample_rate * 80 / 1000

// One sine wave of an instrument. `ratio` multiplies the note's frequency, and `decay` is the
// seconds in which it falls to about a third.
data Partial { ratio: F64, level: F64, decay: F64 }

// A nylon string, whose overtones fade first.
const string: List<Partial> = [
  Partial { ratio: 1.0, level: 0.22, decay: 0.34 },
  Partial { ratio: 2.0, level: 0.085, decay: 0.2 },
  Partial { ratio: 3.0, level: 0.036, decay: 0.12 },
  Partial { ratio: 4.0, level: 0.014, decay: 0.08 },
  Partial { ratio: 6.0, level: 0.005, decay: 0.04 },
]

// A bell with a major third in it. The close pairs make it shimmer, and the upper partials let a
// small speaker play a note this low.
const bell: List<Partial> = [
  Partial { ratio: 0.5, level: 0.025, decay: 1.1 },
  Partial { ratio: 1.0, level: 0.15, decay: 0.95 },
  Partial { ratio: 1.007, level: 0.03, decay: 0.95 },
  Partial { ratio: 2.0, level: 0.065, decay: 0.75 },
  Partial { ratio: 2.008, level: 0.02, decay: 0.75 },
  Partial { ratio: 2.52, level: 0.025, decay: 0.5 },
  Partial { ratio: 3.0, level: 0.022, decay: 0.45 },
  Partial { ratio: 4.07, level: 0.016, decay: 0.28 },
  Partial { ratio: 5.43, level: 0.008, decay: 0.14 },
]

// A knuckle on a wooden post, too short to have much of a pitch.
const wood: List<Partial> = [
  Partial { ratio: 1.0, level: 0.13, decay: 0.022 },
  Partial { ratio: 2.3, level: 0.07, decay: 0.012 },
  Partial { ratio: 3.9, level: 0.03, decay: 0.007 },
]

// Rises smoothly from 0 to 1 as `fraction` does, and then stays there.
fn ease(fraction: F64) -> F64 {
  if fraction >= 1.0 { 1.0 } else { (1.0 - (pi * fraction).cos()) / 2.0 }
}

// The level of an instrument, `seconds` after it's struck. It swells for `attack` seconds.
fn struck(partials: [Partial], hertz: F64, attack: F64, seconds: F64) -> F64 {
  if seconds < 0.0 { return 0.0 }
  var level = 0.0
  for partial in partials {
    wave = (tau * hertz * partial.ratio * seconds).sin()
    level += wave * partial.level * (-seconds / partial.decay).exp()
  }

  level * ease(seconds / attack)
}

fn level_of(voice: Voice, seconds: F64) -> F64 {
  match voice {
    :silence => 0.0
    :pluck(pitch) => struck(string, hertz_of(pitch), 0.005, seconds)
    :knock => struck(wood, 247.0, 0.002, seconds) + struck(wood, 208.0, 0.002, seconds - 0.2)
    :bell => struck(bell, home_hertz / 2.0, 0.012, seconds)
  }
}

fn hertz_of(pitch: Pitch) -> F64 {
  home_hertz * F64(2).pow(F64(pitch.semitones_above_home) / 12.0)
}

// A voice's samples, for as long as any cue can last.
fn record(voice: Voice) -> List<F64> {
  beats = if voice is :bell { tune.bell_beats } else { tune.string_beats }
  List.filled_by(beats * beat_samples, at => level_of(voice, F64(at) / F64(sample_rate)))
}

// Adds the part of a cue's sound that falls in `beat`.
fn mix_in(edit mix: [F64], cue: Cue, recording: [F64], beat: Int) {
  played = (beat - cue.start) * beat_samples
  remaining = (cue.end - beat) * beat_samples
  for at, edit level in mix {
    level += recording[played + at] * ease(F64(remaining - at) / F64(release_samples))
  }
}

// The instruments are soft enough that no tune reaches full scale, which sound.tests checks.
fn to_sample(level: F64) -> i16 {
  i16((level * 32_767.0).round().to_int(-32_767, 32_767) else panic("the instruments are too loud"))
}

// It keeps each voice's recording, since making one takes longer than mixing a short verse.
type Mixer { recordings: Map<Voice, List<F64>> = Map() }

fn Mixer.play<E>(edit self, cues: [Cue], beats: Int, emit: fn([i16]) fails E) {
  // No sound starts late, or is cut off by the end of the tune.
  proved require every at in 1..cues.size { cues[at - 1].start <= cues[at].start }
  proved require every cue in cues { 0 <= cue.start and cue.end <= beats }

  proved require tune.has_headroom(cues)

  var ringing = List<Cue>(), next = 0
  for beat in 0..beats {
    while cues.get(next) is some(cue) and cue.start <= beat {
      if cue.voice is not :silence { ringing.push(cue) }
      next += 1
    }

    ringing.retain(cue => cue.end > beat)
    var mix = List.filled(beat_samples, 0.0)
    for cue in ringing {
      mix_in(edit mix, cue, @recordings.get_or_insert_by(cue.voice, () => record(cue.voice)), beat)
    }

    emit(mix.map(level => to_sample(level)))
  }
}

// Plays the verses end to end. It passes `emit` the samples of each beat in turn, so that a long
// tune takes little memory.
pub fn play<E>(poem: Poem, emit: fn([i16]) fails E) {
  var mixer = Mixer {}
  for verse in poem.verses {
    mixer.play(tune.cues(verse.score), tune.total_beats(verse.score), emit)
  }
}
