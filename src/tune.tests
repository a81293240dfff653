fn cues_of(sentence: Str) -> List<Cue> { cues(Score.of(notation.read(sentence))) }

test "the E at home is plucked twice, and the taken one comes back as a bell" {
  expect cues_of("e/te") == [
    Cue { voice: :pluck(:home), start: 0, end: 6 },
    Cue { voice: :knock, start: 2, end: 6 },
    Cue { voice: :pluck(:b4), start: 5, end: 6 },
    Cue { voice: :silence, start: 6, end: 12 },
    Cue { voice: :pluck(:home), start: 14, end: 20 },
    Cue { voice: :knock, start: 16, end: 20 },
    Cue { voice: :pluck(:b4), start: 19, end: 20 },
    Cue { voice: :bell, start: 20, end: 35 },
  ]
}

test "a sentence without an E is the same both times" {
  both = cues_of("a / b")
  expect both[..5].map(cue => Cue { ..cue, start: cue.start + 14, end: cue.end + 14 }) == both[5..]
}
