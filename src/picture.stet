// The whole SVG file.
import markup
import vectors { vec2 }
import ./annotations
import ./chart
import ./drawing { px }
import ./findings { Findings }
import ./layout
import ./survey { Survey }

const style: Html = embed "style.html"
const margin = 36.0

pub fn svg(survey: Survey, findings: Findings) -> Text {
  placed = layout.arrange(survey, findings)
  var network = chart.draw(survey, findings, placed)
  annotations.draw(edit network, survey, findings, placed)
  area = network.bounds().grown(margin)
  (width, height) = (px(area.size().x), px(area.size().y))
  file: Html = """
    <svg xmlns="http://www.w3.org/2000/svg" width="{width}" height="{height}" viewBox="0 0 {width} {height}">
    {style}<rect class="paper" width="{width}" height="{height}"/>
    {network.at(vec2(margin, margin))}
    </svg>

    """

  file.xml()
}
