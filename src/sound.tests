import ./score { Score }

fn samples_of(text: Str) -> List<i16> {
  var samples = List<i16>()
  play(Poem.read(text), beat => samples.extend(beat))
  samples
}

fn samples_of_cues(cues: [Cue], beats: Int) -> List<i16> {
  var mixer = Mixer {}, samples = List<i16>()
  mixer.play(cues, beats, beat => samples.extend(beat))
  samples
}

fn during(samples: [i16], from: Int, to: Int) -> [i16] {
  samples[from * beat_samples..to * beat_samples]
}

fn is_silent(samples: [i16]) -> Bool { samples.all(sample => sample == 0) }

// In "a/bed" the E fills beats 6 and 7, and the second round starts at beat 15.
test "a taken E is exact silence, and then a bell" {
  samples = samples_of("a/bed")
  expect not is_silent(during(samples, 5, 6))
  expect is_silent(during(samples, 6, 8))
  expect not is_silent(during(samples, 8, 9))
  expect during(samples, 21, 23) == record(:bell)[..2 * beat_samples].map(level => to_sample(level))
}

test "the notes around an E sound the same whether or not it's taken" {
  taken = samples_of("/,bed")
  kept = samples_of(",,bed")
  expect during(taken, 6, 7) == during(kept, 6, 7)

  // The kept E rings on under the D, so that's all that the two can differ by.
  lone_e = samples_of(",,-e-")
  for at in 9 * beat_samples..13 * beat_samples {
    expect (Int(kept[at]) - taken[at] - lone_e[at]).abs() <= 1  // Each was rounded by itself.
  }
}

test "a poem's sound is its verses' own sounds end to end" {
  set_time_limit(120s)
  verses = ["z/e", "e\nu/\nee", "*"]
  first = each(verses)
  second = each(verses)
  expect samples_of("{first}\n\n{second}\n\n{first}")
    == samples_of(first) + samples_of(second) + samples_of(first)
}

// The highest and lowest strings, and marks of every length.
table Piece | text: Str {
  e         | "e"
  post      | "/"
  high      | "z"
  low       | "u"
  space     | " "
  comma     | ","
}

type Pieces = List<Piece> where it.size <= 10

// A plain mixer, which adds up one sample from every cue.
fn plain_level(cues: [Cue], at: Int) -> F64 {
  seconds = F64(at) / 44_100.0
  var level = 0.0
  for cue in cues {
    start = F64(cue.start) * 0.2
    end = F64(cue.end) * 0.2
    if start <= seconds < end {
      level += level_of(cue.voice, seconds - start) * ease((end - seconds) / 0.08)
    }
  }

  level
}

// The test for clipping relies on this, and it carries the claims on `cues` over to the samples.
test "the mixer plays every cue from its start to its end, and nothing else" (pieces: Pieces) {
  set_time_limit(120s)

  // The star takes no time, and keeps the sentence from being blank.
  sentence = "*" + pieces.map(piece => piece.text).join("")
  score = Score.of(notation.read(sentence))
  cues = tune.cues(score)
  samples = samples_of(sentence)
  expect samples.size == tune.total_beats(score) * beat_samples
  for at in 0..samples.size by 499 {
    expect (F64(samples[at]) - 32_767.0 * plain_level(cues, at)).abs() < 0.501
  }
}

fn loudest_in_beat(recording: [F64], beat: Int) -> F64 {
  var loudest = 0.0
  for level in recording[beat * beat_samples..(beat + 1) * beat_samples] {
    loudest = max(loudest, level.abs())
  }

  loudest
}

// Every call of `play` has to prove `tune.has_headroom`: at most one sound starts in a beat, and
// none in the beat after a bell. This finds the loudest such pile, as if all of its peaks fell
// together.
test "no sentence can clip" {
  others = (Pitch.all.map(pitch => Voice.pluck(pitch)) + [Voice.knock]).map(voice => record(voice))
  bell_recording = record(:bell)
  var pile = 0.0, pile_a_beat_younger = 0.0
  for age in 0..tune.bell_beats {
    var other = 0.0
    if age < tune.string_beats {
      for recording in others { other = max(other, loudest_in_beat(recording, age)) }
    }

    loudest = max(other + pile, loudest_in_beat(bell_recording, age) + pile_a_beat_younger)
    pile_a_beat_younger = pile
    pile = loudest
  }

  expect 0.5 < pile < 1.0
}

test "every sound starts and ends without a click" {
  voice = each(Voice.pluck(:b3), Voice.pluck(:g_sharp5), Voice.knock, Voice.bell)
  samples = samples_of_cues([Cue { voice, start: 0, end: 1 }], 1)
  expect not is_silent(samples)
  expect samples.first_items(4).all(sample => Int(sample).abs() < 10)
  expect samples.last_items(4).all(sample => Int(sample).abs() < 10)
}

// Taking differences six times leaves little of a sound as low as these: at most about 30 from the
// overtones, and 32 from rounding. But it turns a step in the wave into a spike ten times as high.
fn has_click(samples: [i16]) -> Bool {
  silence = List.filled(6, 0)
  var wave = silence + samples.map(sample => Int(sample)) + silence
  for _ in 0..6 {
    wave = List.filled_by(wave.size - 1, at => wave[at + 1] - wave[at])
  }

  wave.any(difference => difference.abs() > 64)
}

expect has_click(List.filled(100, i16(10)))

// A tune is a sum of these sounds, so it has no click that they don't.
test "no sound clicks anywhere, however long it rings" {
  set_time_limit(120s)
  voice = each(Pitch.all.map(pitch => Voice.pluck(pitch)) + [Voice.knock, Voice.bell])
  for beats in 1..=if voice is :bell { tune.bell_beats } else { tune.string_beats } {
    expect not has_click(samples_of_cues([Cue { voice, start: 0, end: beats }], beats))
  }
}
