import ./samples
import ./viewer

expect signed_millimeters(40) == "+4.0 mm"
expect signed_millimeters(-3) == "−0.3 mm"
expect signed_millimeters(0) == "0.0 mm"
expect signed_meters(-7) == "−0.0007 m"
expect signed_meters(12045) == "+1.2045 m"
expect more_suspects(1) == "1 more suspect"
expect more_suspects(1200) == "1,200 more suspects"

test "a figure reads back as the number that it shows" (tenths: Int) {
  figure = signed_meters(tenths).trim_suffix(" m").replace("−", "-")
  expect survey.Meters.read(figure)?.units == tenths
}

fn verdict_on(rows: Str) -> Text {
  verdict(findings.examine(samples.survey_from(rows), :flat(30)))
}

test "the verdict covers the loops, the suspects and the dangling runs" {
  expect verdict_on("A,B,0") == "There are no loops. Nothing checks 1 dangling run."
  expect verdict_on("A,B,0 A,B,0") == "Every loop closes within ±3.0 mm."
  expect verdict_on("A,B,0 A,B,0 A,B,1")
    == "1 of 2 loops is outside ±3.0 mm. 1 measurement is suspect."
  expect verdict_on("A,B,0 A,B,2 A,B,1")
    == "2 of 2 loops are outside ±3.0 mm. No single measurement explains that."
}

test "the counts are shown as the spec's formula" {
  measured = samples.survey_from("A,B,0 A,B,0 C,D,0")
  expect counts(measured, findings.examine(measured, :flat(0)))
    == "3 measurements − 4 marks + 2 networks = 1 loop"
}

test "a measurement between Hebrew names isn't shown backward" {
  measured = samples.survey_from("רציף,מזח,1.5")
  expect viewer.keeps_its_order(measurement(measured, measured.runs[0]))
}
