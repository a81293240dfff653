import ./poem { Poem }

// Each furrow's places, after a > for each column of its indent.
fn rows(text: Str) -> List<Text> {
  lines = Poem.read(text).lines()
  plot = Plot.of(lines)
  lines.flat_map(line => plot.split(line)).map(furrow => {
    ">".repeat(furrow.indent) + furrow.places.map(place => place.glyph).join("")
  })
}

expect rows("short / enough") == ["short / enough"]
expect rows("we were here / we were free") == ["we were here / ", "we were free"]
expect rows("a / calm wind drifts on") == ["a / calm wind ", "drifts on"]
expect rows("eighteen in a row, then more") == ["eighteen in a row, ", "then more"]
expect rows("antidisestablishmentarianism") == ["antidisestablishme", "ntarianism"]

test "each of a poem's lines has a furrow of its own, up to 72 places" {
  long = "word / ".repeat(10) + "to"
  expect rows("a\nb\n\n{long}\nc") == ["a", "b", long, "c"]
}

test "a longer line is broken after a word, and goes on indented" {
  expect rows("{"w".repeat(70)} to\na") == ["{"w".repeat(70)} ", ">>>>to", "a"]
  expect rows("a {"w".repeat(70)} to\na") == ["a {"w".repeat(70)} ", ">>>>to", "a"]
}

test "a word is only broken if it's longer than a furrow" {
  expect rows("a\n{"w".repeat(141)}") == ["a", "w".repeat(72), ">>>>{"w".repeat(68)}", ">>>>w"]
}
