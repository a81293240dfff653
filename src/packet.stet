// The seed packet: the score, as an SVG picture. Its middle is at x = 0.
import markup
import ./furrows { Plot }
import ./poem { Poem, Verse }
import ./receipt

// From the picture's edge to the paper, and to the ends of the soil and the label.
const margin = 20
const inset = 56

// The words on the flap, the title and the picture of the guards, and the figures in that picture.
const heading: Html = embed "art/heading.svg"
const figures: Html = embed "art/figures.svg"

const heading_height = 406
const label_height = 210

// The room above and below a bed's furrows, and the path between two beds.
const bed_heading_height = 62
const bed_foot_height = 12
const path_height = 18

// In pixels. Only the furrows are ever scaled down to fit, so the other words stay easy to read.
fn width_for(plot: Plot) -> Int {
  claim 780 <= result <= 1280

  plot.width() + 2 * inset
}

fn paper(width: Int, height: Int) -> Html {
  left = -width / 2
  """
    <rect x="{left}" width="{width}" height="{height}" fill="#dfe5d3"/>
    <rect x="{left + margin + 4}" y="{margin + 6}" width="{width - 2 * margin}" height="{height - 2 * margin}" rx="8" fill="#c3cbb4"/>
    <rect x="{left + margin}" y="{margin}" width="{width - 2 * margin}" height="{height - 2 * margin}" rx="8" fill="#faf2dc"/>
    """
}

fn flap(width: Int) -> Html {
  edge = width / 2 - margin
  """
    <!-- The flap, with a hole to hang the packet by. -->
    <path d="M{-edge} 20H{edge}V52L{edge - 30} 78H{30 - edge}L{-edge} 52z" fill="#3f7350"/>
    <path d="M{18 - edge} 46L{38 - edge} 68H{edge - 38}L{edge - 18} 46" fill="none" stroke="#faf2dc" stroke-opacity=".5" stroke-dasharray="5 5"/>
    """
}

fn label(poem: Poem, width: Int) -> Html {
  edge = width / 2 - inset
  play = if poem.verses.size > 1 { "play each verse" } else { "play" }
  """
    <rect x="{-edge}" y="18" width="{2 * edge}" height="148" rx="10" fill="#fffaf0" stroke="#35573f" stroke-width="2"/>
    <text y="64" font-size="32" fill="#35573f">{receipt.contents(poem.taken_count())}</text>
    <text y="94" font-size="15" font-style="italic" fill="#8a6a45">{receipt.poem_remark(poem)}</text>
    <path d="M{34 - edge} 111H{edge - 34}" stroke="#dccca6"/>
    <g font-size="13" fill="#6a4830">
    <text y="132">Sow from left to right, and {play} twice. A taller sprout is a higher note.</text>
    <text y="151">Each leaf is one beat, and the golden twine is home.</text>
    </g>
    """
}

// It's pressed on the guards' picture, where it hides neither them nor the score.
fn stamp() -> Html {
  """
    <g id="stamp" transform="translate(258 215) rotate(-9) scale(.8)" fill="#b5443a" font-weight="bold">
    <rect x="-122" y="-46" width="244" height="92" rx="12" fill="#faf2dc" fill-opacity=".9" stroke="#b5443a" stroke-width="4"/>
    <rect x="-114" y="-38" width="228" height="76" rx="7" fill="none" stroke="#b5443a" stroke-dasharray="40 2 17 1 63 3"/>
    <text y="2" font-size="34" letter-spacing="5">PASSED</text>
    <text y="25" font-size="16">{receipt.stamp}</text>
    </g>
    """
}

// A verse's own stamp, which is centered on `x` and `y`.
fn small_stamp(x: Int, y: Int) -> Html {
  """
    <g class="stamp" transform="translate({x} {y}) rotate(-3)" fill="#b5443a" font-weight="bold">
    <rect x="-88" y="-15" width="176" height="30" rx="7" fill="#faf2dc" stroke="#b5443a" stroke-width="2"/>
    <text y="5" font-size="14">{receipt.stamp}</text>
    </g>
    """
}

// Draws a verse's bed from `top` down, and moves `top` below it.
fn bed(number: Int, verse: Verse, plot: Plot, edit top: Int) -> Html {
  bed_top = top
  top += bed_heading_height
  sown = plot.sow(verse.score.lines(), edit top)
  top += bed_foot_height

  // The stamp is at the other end of the heading's strip, where no plant reaches.
  edge = plot.width() / 2
  earned_stamp: Html = if verse.score.earns_stamp() {
    small_stamp(edge - 92, bed_top + 32)
  } else {
    ""
  }

  """
    <g class="bed">
    <rect x="{-edge - 16}" y="{bed_top}" width="{2 * edge + 32}" height="{top - bed_top}" rx="14" fill="#fdf8e8" stroke="#c2a370" stroke-width="2"/>
    <text x="{4 - edge}" y="{bed_top + 39}" font-size="20" text-anchor="start" fill="#35573f">{receipt.heading(number, verse)} · {receipt.bells(verse.score.taken_count())}</text>
    {earned_stamp}
    {sown}</g>

    """
}

// Draws the verses from `top` down, and moves `top` below them. One verse alone needs no bed.
fn garden(poem: Poem, plot: Plot, edit top: Int) -> Html {
  if poem.verses is [only] { return plot.sow(only.score.lines(), edit top) }

  var beds = List<Html>()
  for at, verse in poem.verses {
    top += path_height
    beds.push(bed(at + 1, verse, plot, edit top))
  }

  Html.join(beds)
}

pub fn draw(poem: Poem) -> Text {
  lines = poem.lines()
  plot = Plot.of(lines)
  var top = heading_height
  sown = garden(poem, plot, edit top)

  width = width_for(plot)
  height = top + label_height
  title = receipt.spelled(lines.first() else [], "_")
  earned_stamp: Html = if poem.earns_stamp() { stamp() } else { "" }
  picture: Html = """
    <svg xmlns="http://www.w3.org/2000/svg" width="{width}" height="{height}" viewBox="{-width / 2} 0 {width} {height}" font-family="Georgia, 'DejaVu Serif', serif" text-anchor="middle">
    <title>The Confiscated Note: {title}</title>
    {plot.shapes()}
    {paper(width, height)}
    {figures}
    {flap(width)}
    {heading}
    {sown}
    <g transform="translate(0 {top})">{label(poem, width)}</g>
    {earned_stamp}
    </svg>

    """
  picture.xml()
}
