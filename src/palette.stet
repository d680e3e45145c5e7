// How each kind of obstacle and of light looks, both on the sky chart and beside it. The colours
// themselves are in style.html.
import markup
import ./light { Kind, Light }
import ./svg { Pixel }

pub fn colour_class(kind: Kind) -> Str {
  match kind {
    :wall => "wall"
    :building => "building"
    :tree(months_in_leaf) => if months_in_leaf.size == 12 { "evergreen" } else { "deciduous" }
  }
}

pub fn draw_stroke(light: Light, points: [Pixel]) -> Html {
  dots: Html = if light is :dappled { svg.path("dapples", points) } else { "" }
  "{svg.path(light.name, points)}{dots}"
}
