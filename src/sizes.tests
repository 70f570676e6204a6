const style: [u8] = embed "style.html"

fn stroke_width(selector: Str) -> F64? {
  rule = try (try style.utf8()).cut_text("  {selector} \{").1
  (try rule.cut('}').0.cut_text("stroke-width:").1).cut(';').0.trim().to_float()
}

test "the style sheet's strokes are as wide as the sizes say" {
  expect stroke_width(".mark") == 2.0 * dot_rim
  expect stroke_width(".glow") == 2.0 * highlight_reach
  expect stroke_width(".badge circle") is some(width)
    and (badge_radius + width / 2.0).round() == badge_reach
}
