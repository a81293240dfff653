// The score as a garden. Letters are seeds in a furrow, and each has a sprout that's as tall as its
// note is high, with a leaf for each beat. A taken E is a hole with a flower above it.
import markup
import ./notation { Pitch }
import ./score { Place }

// The places in a furrow. A space at its end may hang over.
const columns = 18
const column_width = 34

pub const height = 176

// The top of the soil, below the top of the furrow's strip.
const ground = 120

const style: Html = embed "art/style.svg"
const plant_shapes: Html = embed "art/plants.svg"

const petal_colors: List<Text> = ["#7d86d6", "#e58a9c", "#a982cf", "#f0a35e", "#6aa8d8"]

// Whether there are enough columns for these places.
pub spec fn fits(furrow: [Place]) -> Bool {
  furrow.size <= columns or (furrow.size == columns + 1 and furrow[columns].glyph == " ")
}

// How many places go in the next furrow. It ends after a word if it can, and it prefers to end at
// a border post that's past the middle.
fn next_size(rest: [Place]) -> Int {
  require not rest.is_empty()
  claim 1 <= result <= min(rest.size, columns + 1)
  claim fits(rest[..result])

  if rest.size <= columns { return rest.size }
  for at in reverse columns / 2..=columns {
    if rest[at].glyph == " " and rest[at - 1].sign is :post { return at + 1 }
  }

  last_space = rest[..columns + 1].find_last_where(place => place.glyph == " ") else return columns
  last_space + 1
}

spec fn all_sown(furrows: [List<Place>]) -> [Place] {
  last = furrows.last() else return []
  all_sown(furrows[..furrows.size - 1]) + last
}

pub fn split(places: [Place]) -> List<List<Place>> {
  // Every place is sown once, in order.
  claim all_sown(result) == places
  claim every furrow in result { 1 <= furrow.size <= columns + 1 and fits(furrow) }

  var furrows = List<List<Place>>(), sown = 0
  while sown < places.size {
    size = next_size(places[sown..])
    furrows.push(copy places[sown..sown + size])
    sown += size
  }

  furrows
}

fn stem_height(pitch: Pitch) -> Int { 20 + 9 * Int(pitch) }

claim every low: Pitch {
  every high: Pitch {
    if low.semitones_above_home < high.semitones_above_home {
      0 < stem_height(low) < stem_height(high) < ground
    }
  }
}

fn sprout(pitch: Pitch, beats: Int) -> Html {
  top = -stem_height(pitch)
  color = if pitch is :home { "#dba12a" } else { "#6c9c52" }
  second_leaf: Html = if beats > 1 {
    "<use href='#leaf' y='{top}' transform='scale(-1 1)'/>"
  } else {
    ""
  }

  """
    <g fill="{color}"><path class="stem" d="M0 2Q-4 {top / 2} 0 {top}"/><use href="#leaf" y="{top}"/>{second_leaf}</g>
    """
}

// Neighbors differ in height and color, so that a double E shows as two flowers.
fn hole_and_flower(column: Int, color: Str) -> Html {
  top = -(if column % 2 == 0 { 92 } else { 66 })
  """
    <use href="#hole"/><path class="stalk" d="M0 10C-4 -24 -17 {top + 50} -16 {top + 4}"/><use href="#flower" y="{top}" fill="{color}"/>
    """
}

fn plant(place: Place, column: Int) -> Html {
  if place.is_taken {
    return hole_and_flower(column, petal_colors[place.start % petal_colors.size])
  }

  match place.sign {
    :e => "{sprout(:home, place.sign.beats())}<text class='seed home' y='31'>{place.glyph}</text>"
    :note(pitch, beats) => "{sprout(pitch, beats)}<text class='seed' y='31'>{place.glyph}</text>"
    :post => "<use href='#post'/>"
    :rest(_) => if place.glyph == " " {
      ""
    } else {
      "<text class='seed' y='31'>{place.glyph}</text>"
    }
  }
}

// The soil is level from `-reach` to `reach`, apart from its waves, and has a cane at each end.
fn soil(reach: Int) -> Html {
  // The last wave takes up what's left over.
  waves = "q40 -5 80 -1{"t80 0".repeat(2 * reach / 80 - 2)}t{80 + 2 * reach % 80} 1"
  """
    <g id="soil">
        <path d="M{-reach - 2} 4V-102M{reach + 2} 4V-102" stroke="#c2a370" stroke-width="4" stroke-linecap="round"/>
        <path d="M{-reach} 0{waves}q14 2 14 23t-14 23H{-reach}q-14 -2 -14 -23t14 -23z" fill="#805a3e"/>
        <path d="M{2 - reach} 41H{reach - 2}" stroke="#6a4830" stroke-width="3" stroke-linecap="round" stroke-dasharray="46 9 18 12"/>
        <path d="M{4 - reach} 6H{reach - 2}" stroke="#9c7553" stroke-width="2.4" stroke-linecap="round" stroke-dasharray="0 23 1 14 0 31"/>
      </g>
    """
}

// What the drawings refer to by id.
pub fn shapes() -> Html { "{style}<defs>\n  {soil(320)}\n{plant_shapes}</defs>\n" }

// The twine between the canes is the stave. Its golden line is at the height of the home note.
fn stave(reach: Int) -> Html {
  var lines = List<Html>()
  for pitch in Pitch.all {
    kind = if pitch is :home { "twine home" } else { "twine" }
    if Int(pitch) % 2 == 0 {
      lines.push("<path class='{kind}' d='M{-reach - 2} {-stem_height(pitch)}H{reach + 2}'/>")
    }
  }

  Html.join(lines)
}

// Where the middle of each place's plant goes, across the furrow.
fn positions(furrow: [Place]) -> List<Int> {
  proved require fits(furrow)
  claim result.size == furrow.size

  // The plants go from left to right, and each has a column to itself.
  claim every at in 1..result.size { result[at] - result[at - 1] >= column_width }

  // All but a space are on the soil, which is drawn from -320 to 320.
  claim every at, place in furrow {
    if place.glyph != " " { result[at].abs() + column_width / 2 <= 320 }
  }

  width = if furrow.last()?.glyph == " " { furrow.size - 1 } else { furrow.size }
  List.filled_by(furrow.size, column => column * column_width - (width - 1) * column_width / 2)
}

// Draws a furrow in the strip that begins at `top`, centered on x = 0.
pub fn draw(furrow: [Place], top: Int) -> Html {
  proved require fits(furrow)

  var plants = List<Html>()
  for column, x in positions(furrow) {
    plants.push("<g transform='translate({x})'>{plant(furrow[column], column)}</g>\n")
  }

  "<g transform='translate(0 {top + ground})'>{stave(320)}<use href='#soil'/>\n{plants}</g>\n"
}
