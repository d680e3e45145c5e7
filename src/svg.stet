// Small pieces of SVG. Their classes are styled in style.html.
import markup
import unicode

// A position on the page.
pub data Pixel { x: F64, y: F64 }

pub fn number(value: F64) -> Text { value.to_fixed(1).trim_suffix(".0") }

// The data of a path through these points.
pub fn path_data(points: [Pixel]) -> Text {
  "M" + points.map(point => "{number(point.x)} {number(point.y)}").join("L")
}

pub fn path(class: Str, points: [Pixel]) -> Html {
  "<path class='{class}' d='{path_data(points)}'/>\n"
}

pub fn circle(class: Str, centre: Pixel, radius: F64) -> Html {
  "<circle class='{class}' cx='{number(centre.x)}' cy='{number(centre.y)}' r='{number(radius)}'/>\n"
}

// The text is centred vertically on `y`.
pub fn text(class: Str, x: F64, y: F64, words: Str) -> Html {
  "<text class='{class}' x='{number(x)}' y='{number(y)}' dy='.35em'>{words}</text>\n"
}

// Like `text`, but in smaller type if it might be wider than `room`. `size` is its class's font
// size.
pub fn fitted_text(class: Str, x: F64, y: F64, words: Str, size: F64, room: F64) -> Html {
  width = words.char_list().sum(widest)
  if width * size <= room { return text(class, x, y, words) }
  smaller = (10.0 * room / width).floor() / 10.0
  "<text class='{class}' x='{number(x)}' y='{number(y)}' dy='.35em' style='font-size: {smaller}px'>{words}</text>\n"
}

// A generous guess at a character's width in Helvetica or Arial, as a share of the font's size.
fn widest(character: Char) -> F64 {
  if " ',./Iijl".contains("{character}") { return 0.28 }
  if "()-:frt".contains("{character}") { return 0.39 }
  if "%&@MWmw…—ÆŒæœЖМФШЩЪЫЮжмфшщъыю".contains("{character}") { return 1.03 }
  if unicode.is_upper(character) { 0.78 } else { 0.62 * F64(unicode.char_width(character)) }
}

// The numbered disc that stands for an obstacle. Long numbers stretch it.
pub fn badge(class: Str, centre: Pixel, label: Int) -> Html {
  width = badge_width(label)
  """
    <g class='badge {class}'><rect x='{number(centre.x - width / 2.0)}' y='{number(centre.y - 10.0)}' width='{number(width)}' height='20' rx='10'/>
    {text("middle", centre.x, centre.y, "{label}")}</g>

    """
}

pub fn badge_width(label: Int) -> F64 { max(20.0, 7.0 * F64("{label}".size) + 6.0) }

// A rectangle that starts at `x`, and is centred vertically on `y`.
pub fn bar(class: Str, x: F64, y: F64, width: F64, height: F64) -> Html {
  top = number(y - height / 2.0)
  "<rect class='{class}' x='{number(x)}' y='{top}' width='{number(width)}' height='{number(height)}'/>\n"
}
