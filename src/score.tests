import ./poem { what_is_left }

fn score_of(sentence: Str) -> Score { Score.of(notation.read(sentence)) }

test "the guards take every E past the first slash, and nothing else" {
  (sentence, left) = each(
    ("we were here / we were free", "we were here / w_ w_r_ fr__"),
    ("no border here", "no border here"),
    ("/Été", "/_t_"),
    ("me/me/me", "me/m_/m_"),
    ("e/", "e/"),
    ("/ cœur Æsop", "/ cœur Æsop"),
    ("/ coeur Aesop", "/ co_ur A_sop"),
  )
  expect what_is_left(sentence) == [[left]]
}

test "a taken E keeps its time" {
  expect score_of("/bed").places.map(place => place.start) == [0, 3, 4, 6]
  expect score_of("/bed").beats == 7
}

test "only a sentence with no E at all earns the stamp" {
  expect score_of("a calm wind / drifts on").earns_stamp()
  expect score_of("no post in sight").earns_stamp()
  expect score_of("/ cœur").earns_stamp()
  expect not score_of("hello / world").earns_stamp()
  expect not score_of("world / hello").earns_stamp()
}

fn pitches(sentence: Str) -> List<Text> {
  score_of(sentence).places.filter_map(place => place.sign.pitch()).map(pitch => "{pitch.label}")
}

test "the last letter before a question mark plays the next note up" {
  (letter, above) = each(("g", "b"), ("l", "h"), ("o", "c"), ("t", "a"), ("w", "k"), ("k", "z"))
  expect pitches("it {letter}? it") == pitches("it {above}. it")
}

test "a question steps over the home note, which is E's alone" {
  expect pitches("{each("b", "d", "p", "s", "1", "7")}?") == pitches("l")
}

test "an E or the top note stays, and nothing rises in its place" {
  words = each("me", "/ me", "café", "quiz", "iraq")
  expect pitches("{words}?") == pitches(words)
  expect not score_of("{words}?").places.any(place => place.sign is :risen(..))
}

test "a note rises once, whatever lies between it and its question marks" {
  expect pitches("go{each("??", " ?", "\" / ?!?", ". ?", "´*🌱?", "？")}") == pitches("gc")
}

test "nothing rises before an opening question mark, or after a closing one" {
  expect pitches(each("go ¿go", "? go go")) == pitches("go go")
}
