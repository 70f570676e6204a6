// The whole SVG file: a heading, and below it the chart with the lists on its right.
import markup
import vectors { vec2 }
import ./annotations
import ./chart
import ./drawing { px }
import ./findings { Findings }
import ./layout
import ./report
import ./shortlist { Limit }
import ./survey { Survey }
import ./wording

const style: Html = embed "style.html"
const margin = 36.0

pub fn svg(survey: Survey, findings: Findings, max_suspects: Limit? = none) -> Text {
  placed = layout.arrange(survey, findings)
  var network = chart.draw(survey, findings, placed)
  annotations.draw(edit network, survey, findings, placed)
  heading = report.heading(survey, findings)
  lists = report.lists(survey, findings, max(network.bounds().size().y, 1000.0), max_suspects)

  (heading_size, chart_size) = (heading.bounds().size(), network.bounds().size())
  lists_size = lists.bounds().size()
  chart_width = max(chart_size.x, heading_size.x - margin - lists_size.x)
  rule = margin + heading_size.y + margin / 2.0
  top = rule + margin * 0.75
  width = margin + chart_width + margin + lists_size.x + margin
  height = top + max(chart_size.y, lists_size.y) + margin
  file: Html = """
    <svg xmlns="http://www.w3.org/2000/svg" width="{px(width)}" height="{px(height)}"
      viewBox="0 0 {px(width)} {px(height)}" role="img">
    <desc>{wording.verdict(findings)}</desc>
    {style}<rect class="paper" width="{px(width)}" height="{px(height)}"/>
    {heading.at(vec2(margin, margin))}
    <path class="rule" d="M{px(margin)} {px(rule)}H{px(width - margin)}"/>
    {network.at(vec2(margin + (chart_width - chart_size.x) / 2.0, top))}
    {lists.at(vec2(margin + chart_width + margin, top))}
    </svg>

    """

  file.xml()
}
