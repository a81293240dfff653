// The score as a garden. Letters are seeds in a furrow, and each has a sprout that's as tall as its
// note is high, with a leaf for each beat. A taken E is a hole with a flower above it.
import markup
import ./notation { Pitch }
import ./score { Place }

// The places in a furrow. A space at its end may hang over.
const min_columns = 18
const max_columns = 72
type Columns = Int where min_columns <= it <= max_columns

const column_width = 34

// The empty columns that begin a furrow in which a poem's line goes on.
const indent_columns = 4

// In pixels. Furrows that are any wider are scaled down to this.
const max_width = 1168

const strip_height = 176

// The top of the soil, below the top of the furrow's strip.
const ground = 120

const style: Html = embed "art/style.svg"
const plant_shapes: Html = embed "art/plants.svg"

const petal_colors: List<Text> = ["#7d86d6", "#e58a9c", "#a982cf", "#f0a35e", "#6aa8d8"]

// The shape that all of a packet's furrows share.
pub type Plot { columns: Columns, is_centered: Bool }

pub fn Plot.of(lines: [[Place]]) -> Plot {
  // A sentence is centered in 18 columns. A poem has as many as its longest line needs, up to 72.
  claim result.is_centered == (lines.size <= 1)
  claim if lines.size <= 1 {
    result.columns == 18
  } else {
    every line in lines { result.columns >= min(line.size, 72) }
  }

  claim result.columns == 18 or any line in lines { line.size >= result.columns }

  if lines.size <= 1 { return Plot { columns: min_columns, is_centered: true } }
  var columns: Columns = min_columns
  for line in lines { columns = max(columns, min(line.size, max_columns)) }
  Plot { columns, is_centered: false }
}

// How far the level part of the soil goes to each side of x = 0. Its round ends add 14.
fn Plot.reach(self) -> Int { @columns * column_width / 2 + 14 }

fn Plot.unscaled_width(self) -> Int { 2 * (@reach() + 14) }

// The soil's width on the packet, in pixels.
pub fn Plot.width(self) -> Int { min(@unscaled_width(), max_width) }

// The scale that furrows are drawn at.
fn Plot.thousandths(self) -> Int {
  claim 0 < result <= 1000 and @unscaled_width() * result <= @width() * 1000

  @width() * 1000 / @unscaled_width()
}

fn Plot.pixels(self, length: Int) -> Int { (length * @thousandths()).ceil_div(1000) }

// `indent` is the number of empty columns before the places.
data Furrow { places: List<Place>, indent: Int }

// Whether there are enough columns for these places.
spec fn fits(places: [Place], columns: Int) -> Bool {
  places.size <= columns or (places.size == columns + 1 and places.last()?.sign == :space)
}

// How many places go in the next furrow. It ends after a word if it can, and it prefers to end at
// a border post that's past the middle.
fn next_size(rest: [Place], columns: Size) -> Int {
  require not rest.is_empty(), columns >= 2
  claim 1 <= result <= min(rest.size, columns + 1)
  claim fits(rest[..result], columns)
  claim if rest.size <= columns { result == rest.size }

  if rest.size <= columns { return rest.size }
  for at in reverse columns / 2..=columns {
    if rest[at].sign is :space and rest[at - 1].sign is :post { return at + 1 }
  }

  last_space =
    rest[..columns + 1].find_last_where(place => place.sign is :space) else return columns
  last_space + 1
}

spec fn all_sown(furrows: [Furrow]) -> [Place] {
  last = furrows.last() else return []
  all_sown(furrows[..furrows.size - 1]) + last.places
}

// The furrows of one line.
fn Plot.split(self, line: [Place]) -> List<Furrow> {
  // Every place is sown once, in order.
  claim all_sown(result) == line
  claim every furrow in result {
    furrow.places.size >= 1 and furrow.indent >= 0 and fits(furrow.places, @columns - furrow.indent)
  }

  // A line that fits isn't broken. One of a poem's that doesn't goes on indented.
  claim if 1 <= line.size <= @columns { result.size == 1 }
  claim every at, furrow in result { (furrow.indent > 0) == (at > 0 and not @is_centered) }

  var furrows = List<Furrow>(), sown = 0
  while sown < line.size {
    indent = if sown == 0 or @is_centered { 0 } else { indent_columns }
    size = next_size(line[sown..], @columns - indent)
    furrows.push(Furrow { places: line[sown..sown + size], indent })
    sown += size
  }

  furrows
}

fn stem_height(pitch: Pitch) -> Int { 20 + 9 * Int(pitch) }

claim every low: Pitch {
  every high: Pitch {
    if low.semitones_above_home < high.semitones_above_home {
      0 < stem_height(low) < stem_height(high) < ground
    }
  }
}

fn sprout(pitch: Pitch, beats: Int) -> Html {
  top = -stem_height(pitch)
  color = if pitch is :home { "#dba12a" } else { "#6c9c52" }
  second_leaf: Html = if beats > 1 {
    "<use href='#leaf' y='{top}' transform='scale(-1 1)'/>"
  } else {
    ""
  }

  """
    <g fill="{color}"><path class="stem" d="M0 2Q-4 {top / 2} 0 {top}"/><use href="#leaf" y="{top}"/>{second_leaf}</g>
    """
}

// Neighbors differ in height and color, so that a double E shows as two flowers.
fn hole_and_flower(column: Int, color: Str) -> Html {
  top = -(if column % 2 == 0 { 92 } else { 66 })
  """
    <use href="#hole"/><path class="stalk" d="M0 10C-4 -24 -17 {top + 50} -16 {top + 4}"/><use href="#flower" y="{top}" fill="{color}"/>
    """
}

fn plant(place: Place, column: Int) -> Html {
  if place.is_taken {
    return hole_and_flower(column, petal_colors[place.start % petal_colors.size])
  }

  match place.sign {
    :e => "{sprout(:home, place.sign.beats())}<text class='seed home' y='31'>{place.glyph}</text>"
    :note(pitch, beats) | :risen(pitch, beats) =>
      "{sprout(pitch, beats)}<text class='seed' y='31'>{place.glyph}</text>"
    :post => "<use href='#post'/>"
    :question | :rest(_) => "<text class='seed' y='31'>{place.glyph}</text>"
    :space | :line_break => ""
  }
}

// The soil is level from `-reach` to `reach`, apart from its waves, and has a cane at each end.
fn soil(reach: Int) -> Html {
  // The last wave takes up what's left over.
  waves = "q40 -5 80 -1{"t80 0".repeat(2 * reach / 80 - 2)}t{80 + 2 * reach % 80} 1"
  """
    <g id="soil">
        <path d="M{-reach - 2} 4V-102M{reach + 2} 4V-102" stroke="#c2a370" stroke-width="4" stroke-linecap="round"/>
        <path d="M{-reach} 0{waves}q14 2 14 23t-14 23H{-reach}q-14 -2 -14 -23t14 -23z" fill="#805a3e"/>
        <path d="M{2 - reach} 41H{reach - 2}" stroke="#6a4830" stroke-width="3" stroke-linecap="round" stroke-dasharray="46 9 18 12"/>
        <path d="M{4 - reach} 6H{reach - 2}" stroke="#9c7553" stroke-width="2.4" stroke-linecap="round" stroke-dasharray="0 23 1 14 0 31"/>
      </g>
    """
}

// What the drawings refer to by id.
pub fn Plot.shapes(self) -> Html { "{style}<defs>\n  {soil(@reach())}\n{plant_shapes}</defs>\n" }

// The twine between the canes is the stave. Its golden line is at the height of the home note.
fn stave(reach: Int) -> Html {
  var lines = List<Html>()
  for pitch in Pitch.all {
    kind = if pitch is :home { "twine home" } else { "twine" }
    if Int(pitch) % 2 == 0 {
      lines.push("<path class='{kind}' d='M{-reach - 2} {-stem_height(pitch)}H{reach + 2}'/>")
    }
  }

  Html.join(lines)
}

// Where the middle of each place's plant goes, across the furrow.
fn Plot.positions(self, furrow: Furrow) -> List<Int> {
  proved require furrow.indent >= 0 and fits(furrow.places, @columns - furrow.indent)
  claim result.size == furrow.places.size

  // The plants go from left to right, and each has a column to itself.
  claim every at in 1..result.size { result[at] - result[at - 1] >= column_width }

  // All but a space are on the soil.
  claim every at, place in furrow.places {
    if place.sign is not :space { result[at].abs() + column_width / 2 <= @reach() }
  }

  // A poem's furrows begin at one left edge, apart from their indents.
  claim if not @is_centered and result.size > 0 {
    result[0] == 31 - @reach() + furrow.indent * column_width
  }

  size = furrow.places.size
  filled = if furrow.places.last()?.sign == :space { size - 1 } else { size }
  span = if @is_centered { furrow.indent + filled } else { @columns }
  List.filled_by(size, at => (furrow.indent + at) * column_width - (span - 1) * column_width / 2)
}

// Draws a furrow in the strip that begins at `top`. Its soil is centered on x = 0.
fn Plot.draw(self, furrow: Furrow, top: Int) -> Html {
  proved require furrow.indent >= 0 and fits(furrow.places, @columns - furrow.indent)

  var plants = List<Html>()
  for column, x in @positions(furrow) {
    plants.push("<g transform='translate({x})'>{plant(furrow.places[column], column)}</g>\n")
  }

  scale = if @thousandths() < 1000 { " scale({F64(@thousandths()) / 1000.0})" } else { "" }
  "<g transform='translate(0 {top + @pixels(ground)}){scale}'>{stave(@reach())}<use href='#soil'/>\n{plants}</g>\n"
}

// Draws the lines from `top` down, each in furrows of its own, and moves `top` below them.
pub fn Plot.sow(self, lines: [[Place]], edit top: Int) -> Html {
  var drawn = List<Html>()
  for line in lines {
    for furrow in @split(line) {
      drawn.push(@draw(furrow, top))
      top += @pixels(strip_height)
    }
  }

  Html.join(drawn)
}
