// Labels the sky chart. Each label offers several places, and takes the first that's free.
import markup
import ./calendar { Month }
import ./garden { Garden }
import ./palette
import ./projection
import ./shapes { Crown, Panel, Shape }
import ./sky_chart { beyond_rim, pixel }
import ./sun { Latitude }
import ./svg { Pixel }
import ./vector { Vector, direction }

data Area { centre: Pixel, width: F64, height: F64 }

fn Area.overlaps(self, other: Area) -> Bool {
  2.0 * (@centre.x - other.centre.x).abs() < @width + other.width
    and 2.0 * (@centre.y - other.centre.y).abs() < @height + other.height
}

type Face = words(class: Text, words: Text) | badge(colour: Text, number: Int)

// Its places start with the best.
data Label { face: Face, places: List<Pixel> }

fn Label.area_at(self, centre: Pixel) -> Area {
  match @face {
    :words(_, words) => Area { centre, width: 7.0 * F64(words.char_count()) + 3.0, height: 13.0 }
    :badge(_, number) => Area { centre, width: svg.badge_width(number) + 2.0, height: 22.0 }
  }
}

data Placed { label: Label, area: Area }

fn Placed.draw(self) -> Html {
  centre = @area.centre
  match @label.face {
    :words(class, words) => svg.text("label {class}", centre.x, centre.y, words)
    :badge(colour, number) => svg.badge(colour, centre, number)
  }
}

type Labels { placed: List<Placed> = [] }

// Returns false if none of its places is free.
fn Labels.add(edit self, label: Label) -> Bool {
  for centre in label.places {
    area = label.area_at(centre)
    if not @placed.any(other => other.area.overlaps(area)) {
      @placed.push(Placed { label, area })
      return true
    }
  }

  false
}

fn Labels.write(edit self, class: Str, words: Str, places: [Pixel]) {
  _ = @add(Label { face: :words(class, words), places })
}

// Takes the first place at which only words are in the way, if they all have somewhere else to go.
// Returns false if there's no such place.
fn Labels.squeeze_in(edit self, label: Label) -> Bool {
  for centre in label.places {
    area = label.area_at(centre)
    if @placed.any(other => other.area.overlaps(area) and other.label.face is :badge(_, _)) {
      continue
    }

    var rearranged = Labels { placed: @placed.filter(other => not other.area.overlaps(area)) }
    rearranged.placed.push(Placed { label, area })
    if @placed.all(other => not other.area.overlaps(area) or rearranged.add(other.label)) {
      @placed = rearranged.placed
      return true
    }
  }

  false
}

// The order of these steps decides which label gives way, since an earlier one keeps its place. The
// exception is that a number may move a word that has somewhere else to go. The altitudes have just
// one place each, and come last so that they're the first to be left out.
pub fn draw(garden: Garden, ranked: [Int]) -> Html {
  var labels = Labels {}
  labels.write_bearings()
  labels.write_hours(garden.latitude)
  labels.write_months(garden.latitude)
  labels.number_groups(garden, ranked)
  labels.write_altitudes(garden.latitude)
  "{labels.placed.map(placed => placed.draw())}"
}

fn Labels.write_bearings(edit self) {
  for degrees in 0..360 by 30 {
    places = [beyond_rim(F64(degrees), 52.0)]
    if degrees % 90 == 0 {
      @write("compass", ["N", "E", "S", "W"][degrees / 90], places)
    } else {
      @write("degrees", "{degrees}°", places)
    }
  }
}

fn Labels.write_hours(edit self, latitude: Latitude) {
  for hour in 0..24 { @write("time", "{hour}h", hour_places(latitude, hour)) }
}

fn Labels.write_months(edit self, latitude: Latitude) {
  for month in Month.all {
    @write("month", month.short_title(), month_places(latitude, month))
  }
}

// These go toward the pole, where the sun seldom is.
fn Labels.write_altitudes(edit self, latitude: Latitude) {
  bearing = if latitude < 0.0 { 180.0 } else { 0.0 }
  for altitude in 20..90 by 20 {
    @write("degrees", "{altitude}°", [pixel(direction(bearing, F64(altitude)))])
  }
}

// Groups go in the order of `ranked`, and each gets one number before any gets a second, so a crowd
// only loses the least important.
fn Labels.number_groups(edit self, garden: Garden, ranked: [Int]) {
  var second_round = List<Int>()
  for group in ranked {
    second_round.extend(@number_once(garden, garden.groups.pieces[group]))
  }

  for index in second_round { _ = @number_piece(garden, index) }
}

// Numbers the first of these pieces that has room, and returns those that come after it.
fn Labels.number_once(edit self, garden: Garden, pieces: [Int]) -> List<Int> {
  for at, index in pieces {
    if @number_piece(garden, index) { return pieces[at + 1..] }
  }

  []
}

// Puts its group's number on an obstacle. Returns false if there's no room.
fn Labels.number_piece(edit self, garden: Garden, index: Int) -> Bool {
  obstacle = garden.obstacles[index]
  number = garden.groups.number(garden.groups.group_of[index])
  badge = Label {
    face: :badge(palette.colour_class(obstacle.kind), number),
    places: badge_places(obstacle.shape),
  }

  @add(badge) or @squeeze_in(badge)
}

// As a multiple of the solstice's. That's 4° beyond it, so an hour's label clears the summer arcs.
const declination_past_end = 1.17

// This is about 4° too, and keeps the label nearer to its own hour line than to the next.
const hours_beside_end = 0.28

// Just past the summer end of the hour line, if the line is on the chart. If there's no room, the
// hour goes on its line, or beside the end of it.
fn hour_places(latitude: Latitude, hour: Int) -> List<Pixel> {
  summer = if latitude < 0.0 { -sun.axial_tilt } else { sun.axial_tilt }
  hour_line = List.filled_by(17, step => {
    sun.position(latitude, summer * F64(8 - step) / 8.0, F64(hour))
  })

  if hour_line[0].up <= 0.0 { return [] }
  past_end = sun.position(latitude, summer * declination_past_end, F64(hour))
  beside_end = [-hours_beside_end, hours_beside_end].map(shift => {
    sun.position(latitude, summer, F64(hour) + shift)
  })

  ([past_end] + hour_line.filter(position => position.up > 0.0) + beside_end).map(pixel)
}

// January to June are named at sunrise and the rest at sunset, as neighbouring arcs belong to
// different halves of the year. If the sun doesn't set, or there's no room, the name goes on the
// arc.
fn month_places(latitude: Latitude, month: Month) -> List<Pixel> {
  var suns = sun.daylight(latitude, month.sample_date())
  if Int(month) >= 6 { suns.reverse() }
  end = suns.first() else return []
  on_arc = suns[suns.size / 8..].chunks(10).map(chunk => pixel(chunk[0]))
  if suns.size == sun.minutes_in_day { return on_arc }
  [beyond_rim(end.bearing(), 22.0)] + on_arc
}

// Places within the outline, from its middle outward.
fn badge_places(shape: Shape) -> List<Pixel> {
  match shape {
    :crown(crown) => crown_places(crown)
    :panels(panels) => panels.sorted_by(panel => -apparent_size(panel)).flat_map(panel_places)
  }
}

// If a crown's middle is taken, its number tries a ring of places around that. Each mixes the
// directions of the middle and the edge, so it's well away from the middle but still on the crown.
const middle_weight = 0.3
const edge_weight = 0.7

// The step between places is in radians, and eight of them go about once around.
const places_in_ring = 8
const ring_step = 0.8

// These are chosen in the sky and not on the page. A low, wide crown curves along the horizon, so a
// straight line on the page from its middle to its edge would leave its outline.
fn crown_places(crown: Crown) -> List<Pixel> {
  around = List.filled_by(places_in_ring, step => {
    edge = crown.grazing_ray(F64(step) * ring_step)
    pixel(crown.centre.times(middle_weight).plus(edge.times(edge_weight)))
  })

  [pixel(crown.centre)] + around
}

fn between(from: Pixel, to: Pixel, share: F64) -> Pixel {
  Pixel { x: from.x + (to.x - from.x) * share, y: from.y + (to.y - from.y) * share }
}

fn apparent_size(panel: Panel) -> F64 {
  from = projection.project(panel.from.raised(panel.height))
  from.distance(projection.project(panel.to.raised(panel.height)))
}

fn panel_places(panel: Panel) -> List<Pixel> {
  // Each end is brought to the same distance, so that the places are spread evenly by bearing.
  from = panel.from.raised(panel.height).times(1.0 / panel.from.raised(0.0).length())
  to = panel.to.raised(panel.height).times(1.0 / panel.to.raised(0.0).length())
  [0.5, 0.4, 0.6, 0.25, 0.75, 0.1, 0.9].map(share => {
    top = from.times(1.0 - share).plus(to.times(share))
    between(pixel(top), beyond_rim(top.bearing(), 0.0), 0.5)
  })
}
