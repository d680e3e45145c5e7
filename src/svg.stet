// Small pieces of SVG. Their classes are styled in style.html.
import markup

// A position on the page.
pub data Pixel { x: F64, y: F64 }

pub fn number(value: F64) -> Text { value.to_fixed(1).trim_suffix(".0") }

// The data of a path through these points.
pub fn line_through(points: [Pixel]) -> Text {
  "M" + points.map(point => "{number(point.x)} {number(point.y)}").join("L")
}

pub fn path(class: Str, points: [Pixel]) -> Html {
  "<path class='{class}' d='{line_through(points)}'/>\n"
}

pub fn circle(class: Str, centre: Pixel, radius: F64) -> Html {
  "<circle class='{class}' cx='{number(centre.x)}' cy='{number(centre.y)}' r='{number(radius)}'/>\n"
}

// The text is centred vertically on `y`.
pub fn text(class: Str, x: F64, y: F64, words: Str) -> Html {
  "<text class='{class}' x='{number(x)}' y='{number(y)}' dy='.35em'>{words}</text>\n"
}
