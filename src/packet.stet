// The seed packet: the score, as an SVG picture. Its middle is at x = 0.
import markup
import ./furrows { Plot }
import ./poem { Poem }
import ./receipt

// From the picture's edge to the paper, and to the ends of the soil and the label.
const margin = 20
const inset = 56

// The words on the flap, the title and the picture of the guards, and the figures in that picture.
const heading: Html = embed "art/heading.svg"
const figures: Html = embed "art/figures.svg"

const heading_height = 406
const label_height = 210

// In pixels. Only the furrows are ever scaled down to fit, so the other words stay easy to read.
fn width_for(plot: Plot) -> Int {
  claim 780 <= result <= 1280

  plot.width() + 2 * inset
}

fn paper(width: Int, height: Int) -> Html {
  left = -width / 2
  """
    <rect x="{left}" width="{width}" height="{height}" fill="#dfe5d3"/>
    <rect x="{left + margin + 4}" y="{margin + 6}" width="{width - 2 * margin}" height="{height - 2 * margin}" rx="8" fill="#c3cbb4"/>
    <rect x="{left + margin}" y="{margin}" width="{width - 2 * margin}" height="{height - 2 * margin}" rx="8" fill="#faf2dc"/>
    """
}

fn flap(width: Int) -> Html {
  edge = width / 2 - margin
  """
    <!-- The flap, with a hole to hang the packet by. -->
    <path d="M{-edge} 20H{edge}V52L{edge - 30} 78H{30 - edge}L{-edge} 52z" fill="#3f7350"/>
    <path d="M{18 - edge} 46L{38 - edge} 68H{edge - 38}L{edge - 18} 46" fill="none" stroke="#faf2dc" stroke-opacity=".5" stroke-dasharray="5 5"/>
    """
}

fn label(poem: Poem, width: Int) -> Html {
  edge = width / 2 - inset
  """
    <rect x="{-edge}" y="18" width="{2 * edge}" height="148" rx="10" fill="#fffaf0" stroke="#35573f" stroke-width="2"/>
    <text y="64" font-size="32" fill="#35573f">{receipt.contents(poem.taken_count())}</text>
    <text y="94" font-size="15" font-style="italic" fill="#8a6a45">{receipt.poem_remark(poem)}</text>
    <path d="M{34 - edge} 111H{edge - 34}" stroke="#dccca6"/>
    <g font-size="13" fill="#6a4830">
    <text y="132">Sow from left to right, and play twice. A taller sprout is a higher note.</text>
    <text y="151">Each leaf is one beat, and the golden twine is home.</text>
    </g>
    """
}

// It's pressed on the guards' picture, where it hides neither them nor the score.
fn stamp() -> Html {
  """
    <g id="stamp" transform="translate(258 215) rotate(-9) scale(.8)" fill="#b5443a" font-weight="bold">
    <rect x="-122" y="-46" width="244" height="92" rx="12" fill="#faf2dc" fill-opacity=".9" stroke="#b5443a" stroke-width="4"/>
    <rect x="-114" y="-38" width="228" height="76" rx="7" fill="none" stroke="#b5443a" stroke-dasharray="40 2 17 1 63 3"/>
    <text y="2" font-size="34" letter-spacing="5">PASSED</text>
    <text y="25" font-size="16">{receipt.stamp}</text>
    </g>
    """
}

pub fn draw(poem: Poem) -> Text {
  lines = poem.lines()
  plot = Plot.of(lines)
  var top = heading_height
  garden = plot.sow(lines, edit top)

  width = width_for(plot)
  height = top + label_height
  title = receipt.spelled(lines.first() else [], "_")
  earned_stamp: Html = if poem.earns_stamp() { stamp() } else { "" }
  picture: Html = """
    <svg xmlns="http://www.w3.org/2000/svg" width="{width}" height="{height}" viewBox="{-width / 2} 0 {width} {height}" font-family="Georgia, 'DejaVu Serif', serif" text-anchor="middle">
    <title>The Confiscated Note: {title}</title>
    {plot.shapes()}
    {paper(width, height)}
    {figures}
    {flap(width)}
    {heading}
    {garden}
    <g transform="translate(0 {top})">{label(poem, width)}</g>
    {earned_stamp}
    </svg>

    """
  picture.xml()
}
