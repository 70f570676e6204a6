// SVG elements, and the area that they cover.
import markup
import ./geometry { Point, Rect }

pub type Drawing { pub readonly elements: List<Html> = [], extent: Rect? = none }

pub fn Drawing.new() -> Drawing { Drawing {} }

// Adds an element on top of the others.
pub fn Drawing.add(edit self, element: Html, area: Rect) {
  @elements.push("{element}\n")
  so_far = @extent else area
  @extent = Rect { low: so_far.low.min(area.low), high: so_far.high.max(area.high) }
}

pub fn Drawing.bounds(self) -> Rect { @extent else Rect.around([Point.zero()]) }

// The elements, moved so that their top left corner is at this point.
pub fn Drawing.at(self, corner: Point) -> Html {
  "<g transform='translate({xy(corner - @bounds().low)})'>\n{@elements}</g>"
}

pub fn px(value: F64) -> Text { value.to_fixed(1) }

pub fn xy(point: Point) -> Text { "{px(point.x)} {px(point.y)}" }
