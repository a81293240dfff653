// The seed packet: the score, as an SVG picture.
import markup
import ./furrows
import ./receipt
import ./score { Score }

const width = 780
const first_furrow_top = 40
const label_height = 100

pub fn draw(score: Score) -> Text {
  var garden = List<Html>(), top = first_furrow_top
  for furrow in furrows.split(score.places) {
    garden.push(furrows.draw(furrow, top))
    top += furrows.height
  }

  height = top + label_height
  picture: Html = """
    <svg xmlns="http://www.w3.org/2000/svg" width="{width}" height="{height}" viewBox="{-width / 2} 0 {width} {height}" font-family="Georgia, 'DejaVu Serif', serif" text-anchor="middle">
    <title>The Confiscated Note: {receipt.sentence(score, "_")}</title>
    {furrows.shapes}
    <rect x="{-width / 2}" width="{width}" height="{height}" fill="#faf2dc"/>
    {garden}
    <text y="{top + 56}" font-size="28">{receipt.contents(score)}</text>
    </svg>

    """
  picture.xml()
}
