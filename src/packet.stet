// The seed packet: the score, as an SVG picture. Its middle is at x = 0.
import markup
import ./furrows
import ./poem { Poem }
import ./receipt

const width = 780
const margin = 20

// The words on the flap, the title and the picture of the guards, and the figures in that picture.
const heading: Html = embed "art/heading.svg"
const figures: Html = embed "art/figures.svg"

const heading_height = 406
const label_height = 210

fn paper(height: Int) -> Html {
  left = -width / 2
  """
    <rect x="{left}" width="{width}" height="{height}" fill="#dfe5d3"/>
    <rect x="{left + margin + 4}" y="{margin + 6}" width="{width - 2 * margin}" height="{height - 2 * margin}" rx="8" fill="#c3cbb4"/>
    <rect x="{left + margin}" y="{margin}" width="{width - 2 * margin}" height="{height - 2 * margin}" rx="8" fill="#faf2dc"/>
    """
}

fn flap() -> Html {
  edge = width / 2 - margin
  """
    <!-- The flap, with a hole to hang the packet by. -->
    <path d="M{-edge} 20H{edge}V52L{edge - 30} 78H{30 - edge}L{-edge} 52z" fill="#3f7350"/>
    <path d="M{18 - edge} 46L{38 - edge} 68H{edge - 38}L{edge - 18} 46" fill="none" stroke="#faf2dc" stroke-opacity=".5" stroke-dasharray="5 5"/>
    """
}

fn label(poem: Poem) -> Html {
  """
    <rect x="-334" y="18" width="668" height="148" rx="10" fill="#fffaf0" stroke="#35573f" stroke-width="2"/>
    <text y="64" font-size="32" fill="#35573f">{receipt.contents(poem.taken_count())}</text>
    <text y="94" font-size="15" font-style="italic" fill="#8a6a45">{receipt.poem_remark(poem)}</text>
    <path d="M-300 111H300" stroke="#dccca6"/>
    <g font-size="13" fill="#6a4830">
    <text y="132">Sow from left to right, and play twice. A taller sprout is a higher note.</text>
    <text y="151">Each leaf is one beat, and the golden twine is home.</text>
    </g>
    """
}

// It's pressed on the guards' picture, where it hides neither them nor the score.
fn stamp() -> Html {
  """
    <g id="stamp" transform="translate(258 215) rotate(-9) scale(.8)" fill="#b5443a" font-weight="bold">
    <rect x="-122" y="-46" width="244" height="92" rx="12" fill="#faf2dc" fill-opacity=".9" stroke="#b5443a" stroke-width="4"/>
    <rect x="-114" y="-38" width="228" height="76" rx="7" fill="none" stroke="#b5443a" stroke-dasharray="40 2 17 1 63 3"/>
    <text y="2" font-size="34" letter-spacing="5">PASSED</text>
    <text y="25" font-size="16">{receipt.stamp}</text>
    </g>
    """
}

pub fn draw(poem: Poem) -> Text {
  lines = poem.lines()
  var garden = List<Html>(), top = heading_height
  for furrow in lines.flat_map(line => furrows.split(line)) {
    garden.push(furrows.draw(furrow, top))
    top += furrows.height
  }

  height = top + label_height
  title = receipt.spelled(lines.first() else [], "_")
  earned_stamp: Html = if poem.earns_stamp() { stamp() } else { "" }
  picture: Html = """
    <svg xmlns="http://www.w3.org/2000/svg" width="{width}" height="{height}" viewBox="{-width / 2} 0 {width} {height}" font-family="Georgia, 'DejaVu Serif', serif" text-anchor="middle">
    <title>The Confiscated Note: {title}</title>
    {furrows.shapes()}
    {paper(height)}
    {figures}
    {flap()}
    {heading}
    {garden}
    <g transform="translate(0 {top})">{label(poem)}</g>
    {earned_stamp}
    </svg>

    """
  picture.xml()
}
