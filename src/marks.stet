// Decides which spellings are one mark.
import unicode
import ./mistakes { BadLine }

// A mark is shown as it was first spelled, and `numbers` finds it by how that looks.
pub type Marks { pub readonly names: List<Text> = [], numbers: Map<Text, Size> = Map() }

pub fn Marks.new() -> Marks { Marks {} }

// The position in `names` of the mark that a cell names, which is added if it's new.
pub fn Marks.number(edit self, cell: Str, line: Size) -> Size {
  name = unicode.trim(cell)
  if name.chars.any(c => c.is_unsafe_to_print()) { fail BadLine { line, mistake: :unprintable } }
  key = appearance(name)
  if key.is_empty() { fail BadLine { line, mistake: :blank_name } }
  number = @numbers.get_or_insert(key, @names.size)
  if number == @names.size { @names.push(name) }
  number
}

// What a reader can't see mustn't split a mark in two: an invisible character, the kind or number
// of spaces, or how an accent is encoded.
fn appearance(name: Str) -> Text {
  visible = unicode.split_where(name, c => unicode.is_default_ignorable(c)).join("")
  unicode.nfc(unicode.words(visible).join(" "))
}
