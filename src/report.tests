import ./picture
import ./samples
import ./tolerance { Tolerance }
import ./viewer

// What the picture's lists say, with a bar between lines.
fn lists_of(measured: Survey, tolerance: Tolerance = :flat(30), limit: Limit? = none) -> Text {
  viewer.listed(picture.svg(measured, findings.examine(measured, tolerance), limit)).join("|")
}

test "suspects that can't be told apart are listed under one name" {
  text = lists_of(samples.survey_from("A,B,0.0035 B,C,0 C,D,-0.002 D,A,0 A,C,0.0001"))
  expect text.contains(
    "|S1|The loops can&#39;t tell these 2 apart:|line 2: A → B, +0.0035 m|line 3: B → C, 0.0000 m|S2|line 6: A → C, +0.0001 m|Loops|"
  )
}

test "a shortened list has whole groups, and ends with how many are left out" {
  measured = samples.survey_from("A,B,0.0035 B,C,0 C,D,-0.002 D,A,0 A,C,0.0001")
  expect lists_of(measured, limit: 1).contains(" within|tolerance.|3 more suspects|Loops|")
  expect lists_of(measured, limit: 2).contains("m|line 3: B → C, 0.0000 m|1 more suspect|Loops|")
  expect lists_of(measured, limit: 3) == lists_of(measured)
}

test "a loop's entry has what's needed to add it up by hand" {
  expect lists_of(samples.survey_from("A,B,1 B,C,0.5 A,C,1.496"))
    .ends_with("|L1|+4.0 mm, out of tolerance|A → B → C → A|lines +2 +3 −4")
}

test "when loops are judged by length, each entry has its length and allowance" {
  measured = samples.leveled_from("A,B,1,0.9 B,C,0.5,0.75 A,C,1.495,0.6 A,G,1,0.02 G,A,-1.002,0.02")
  expect lists_of(measured, :per_root_km(40, none)).ends_with(
    "|L1|+5.0 mm|2.250 km, allowed ±6.0 mm|A → B → C → A|lines +2 +3 −4"
      + "|L2|−2.0 mm, out of tolerance|0.040 km, allowed ±0.8 mm|A → G → A|lines +5 +6"
  )
}

test "dangling runs are listed, and empty lists are left out" {
  text = lists_of(samples.survey_from("A,Gauge,-2"))
  expect text.starts_with("Dangling runs|") and text.ends_with("|line 2: A → Gauge, −2.0000 m")
}

test "a long route is wrapped" {
  measured = samples.ring(60)
  expect lists(measured, findings.examine(measured, :flat(0)), 800.0).bounds().size().x
    <= list_width
}

test "a long list goes on in more columns" {
  measured = samples.survey_from("A,B,0 ".repeat(40))
  size = lists(measured, findings.examine(measured, :flat(0)), 800.0).bounds().size()
  expect size.x > list_width and size.y < 900.0
}

test "a group of suspects stays in one column, however long" {
  measured = samples.ring(90, rise: 1)
  elements = lists(measured, findings.examine(measured, :flat(0)), 800.0).elements
  expect elements.count(element => element.text().contains(">line ")) == 90
  expect elements.all(element => {
    not element.text().contains(">line ") or element.text().contains("x='40.0'")
  })
}
