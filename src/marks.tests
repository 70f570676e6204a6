import random
import ./survey { parse_rows }

test "an accent names the same mark however it's encoded" {
  expect parse_rows("M\u{f4}le,A,1\nA,Mo\u{302}le,-1").marks == ["M\u{f4}le", "A"]
}

test "a doubled or invisible space doesn't make a second mark" {
  again = each("North  Quay", "North\u{a0}Quay", "North Quay\u{200b}")
  expect parse_rows("North Quay,A,1\nA,{again},-2").marks == ["North Quay", "A"]
}

// Wherever they're put, these leave a name looking as it did.
const unseen: List<Text> = [
  "\u{ad}",
  "\u{34f}",
  "\u{200b}",
  "\u{200c}",
  "\u{200d}",
  "\u{2060}",
  "\u{fe0f}",
  "\u{feff}",
]

const spaces: List<Text> = [" ", "\u{a0}", "\u{2003}", "\u{2009}", "\u{202f}", "\u{3000}"]

// The name with other spaces, and with unseen characters anywhere, even before an accent.
fn respelled(name: Str, edit rng: random.Rng) -> Text {
  var spelling = ""
  for c in " {name} ".chars {
    for _ in 0..1 + Int(c == ' ') * rng.below(3) {
      spelling.add(if c == ' ' { spaces[rng.below(spaces.size)] } else { "{c}" })
      if rng.below(3) == 0 { spelling.add(unseen[rng.below(unseen.size)]) }
    }
  }

  spelling
}

test "names are one mark exactly when they look the same" (seed: u64) {
  var rng = random.new(seed)
  names: List<Text> = ["Mo\u{302}le 1", "Mole 1", "Mole1", "mole 1", "Mole 1 1", "Mole 11"]
  rows = (names + names).map(name => "Hub,{respelled(name, edit rng)},0")
  expect parse_rows(rows.join("\n")).runs.map(run => run.to) == [1, 2, 3, 4, 5, 6, 1, 2, 3, 4, 5, 6]
  expect parse_rows("Hub,{respelled("", edit rng)},0") fails BadLine { mistake: :blank_name, .. }
  expect parse_rows("A B,{respelled("A B", edit rng)},0") fails BadLine { mistake: :same_mark, .. }
}

test "a mark keeps the joiners that its first spelling has" {
  expect parse_rows("A\u{200c}B,C,0\nC,AB,0").marks == ["A\u{200c}B", "C"]
}
