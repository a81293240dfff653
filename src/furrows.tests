import ./score { Score }

fn rows(sentence: Str) -> List<Text> {
  split(Score.of(notation.read(sentence)).places).map(row => row.map(place => place.glyph).join(""))
}

expect rows("short / enough") == ["short / enough"]
expect rows("we were here / we were free") == ["we were here / ", "we were free"]
expect rows("a / calm wind drifts on") == ["a / calm wind ", "drifts on"]
expect rows("eighteen in a row, then more") == ["eighteen in a row, ", "then more"]
expect rows("antidisestablishmentarianism") == ["antidisestablishme", "ntarianism"]
