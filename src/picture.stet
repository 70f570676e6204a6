// The whole SVG file.
import markup
import ./chart { px }
import ./findings { Findings }
import ./survey { Survey }

const style: Html = embed "style.html"
const margin = 36.0

pub fn svg(survey: Survey, findings: Findings) -> Text {
  network = chart.draw(survey, findings)
  area = network.bounds.grown(margin)
  (width, height) = (px(area.size().x), px(area.size().y))
  file: Html = """
    <svg xmlns="http://www.w3.org/2000/svg" width="{width}" height="{height}" viewBox="0 0 {width} {height}">
    {style}<rect class="paper" width="{width}" height="{height}"/>
    <g transform="translate({px(-area.low.x)} {px(-area.low.y)})">{network.elements}</g>
    </svg>

    """

  file.xml()
}
