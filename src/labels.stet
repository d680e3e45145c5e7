// Labels the sky chart. Each label offers several places, and takes the first that's free.
import markup
import ./calendar { Month }
import ./garden { Garden }
import ./projection
import ./shapes { Crown, Panel, Shape }
import ./sky_chart { beyond_rim, pixel }
import ./sun { Latitude }
import ./svg { Pixel }
import ./vector { Vector, direction }

data Area { centre: Pixel, width: F64, height: F64 }

fn Area.overlaps(self, other: Area) -> Bool {
  2.0 * (@centre.x - other.centre.x).abs() < @width + other.width
    and 2.0 * (@centre.y - other.centre.y).abs() < @height + other.height
}

type Labels { taken: List<Area> = [], drawn: List<Html> = [] }

fn Labels.reserve(edit self, places: [Pixel], width: F64, height: F64) -> Pixel? {
  for centre in places {
    area = Area { centre, width, height }
    if not @taken.any(other => other.overlaps(area)) {
      @taken.push(area)
      return centre
    }
  }

  none
}

fn Labels.write(edit self, class: Str, words: Str, places: [Pixel]) {
  place = @reserve(places, 7.0 * F64(words.char_count()) + 3.0, 13.0) else return
  @drawn.push(svg.text("label {class}", place.x, place.y, words))
}

// Obstacles get their numbers in the order of `ranked`, so a crowd only loses the least important.
pub fn draw(garden: Garden, ranked: [Int]) -> Html {
  var labels = Labels {}
  for degrees in 0..360 by 30 {
    places = [beyond_rim(F64(degrees), 52.0)]
    if degrees % 90 == 0 {
      labels.write("compass", ["N", "E", "S", "W"][degrees / 90], places)
    } else {
      labels.write("degrees", "{degrees}°", places)
    }
  }

  for hour in 0..24 {
    labels.write("time", "{hour}h", hour_places(garden.latitude, hour))
  }

  for month in Month.all {
    labels.write("month", month.short_title(), month_places(garden.latitude, month))
  }

  for index in ranked {
    obstacle = garden.obstacles[index]
    number = index + 1
    place = labels.reserve(badge_places(obstacle.shape), svg.badge_width(number) + 2.0, 22.0)
      else continue
    labels.drawn.push(svg.badge(sky_chart.colour_class(obstacle.kind), place, number))
  }

  // The altitudes go toward the pole, where the sun seldom is.
  bearing = if garden.latitude < 0.0 { 180.0 } else { 0.0 }
  for altitude in 20..90 by 20 {
    labels.write("degrees", "{altitude}°", [pixel(direction(bearing, F64(altitude)))])
  }

  "{labels.drawn}"
}

// Just past the summer end of the hour line, if the line is on the chart.
fn hour_places(latitude: Latitude, hour: Int) -> List<Pixel> {
  summer = if latitude < 0.0 { -sun.axial_tilt } else { sun.axial_tilt }
  if sun.position(latitude, summer, F64(hour)).up <= 0.0 { return [] }
  [pixel(sun.position(latitude, summer * 1.17, F64(hour)))]
}

// January to June are named at sunrise and the rest at sunset, as neighbouring arcs belong to
// different halves of the year. If the sun doesn't set, or there's no room, the name goes on the
// arc.
fn month_places(latitude: Latitude, month: Month) -> List<Pixel> {
  var suns = sun.daylight(latitude, sky_chart.charted_day(month))
  if Int(month) >= 6 { suns.reverse() }
  end = suns.first() else return []
  on_arc = suns[suns.size / 8..].chunks(10).map(chunk => pixel(chunk[0]))
  if suns.size == sun.minutes_in_day { return on_arc }
  [beyond_rim(end.bearing(), 22.0)] + on_arc
}

// Places within the outline, from its middle outward.
fn badge_places(shape: Shape) -> List<Pixel> {
  match shape {
    :crown(crown) => crown_places(crown)
    :panels(panels) => panels.sorted_by(panel => -apparent_size(panel)).flat_map(panel_places)
  }
}

// These are chosen in the sky and not on the page. A low, wide crown curves along the horizon, so a
// straight line on the page from its middle to its edge would leave its outline.
fn crown_places(crown: Crown) -> List<Pixel> {
  around = List.filled_by(8, step => {
    pixel(crown.centre.times(0.3).plus(crown.grazing_ray(F64(step) * 0.8).times(0.7)))
  })

  [pixel(crown.centre)] + around
}

fn between(from: Pixel, to: Pixel, share: F64) -> Pixel {
  Pixel { x: from.x + (to.x - from.x) * share, y: from.y + (to.y - from.y) * share }
}

fn apparent_size(panel: Panel) -> F64 {
  from = projection.project(panel.from.raised(panel.height))
  from.distance(projection.project(panel.to.raised(panel.height)))
}

fn panel_places(panel: Panel) -> List<Pixel> {
  // Each end is brought to the same distance, so that the places are spread evenly by bearing.
  from = panel.from.raised(panel.height).times(1.0 / panel.from.raised(0.0).length())
  to = panel.to.raised(panel.height).times(1.0 / panel.to.raised(0.0).length())
  [0.5, 0.4, 0.6, 0.25, 0.75, 0.1, 0.9].map(share => {
    top = from.times(1.0 - share).plus(to.times(share))
    between(pixel(top), beyond_rim(top.bearing(), 0.0), 0.5)
  })
}
