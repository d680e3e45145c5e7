import ./light { Kind, Obstacle }
import ./svg_words { words_in }
import ./shapes { Point }

test "a label takes the first free place, and there may be none" {
  var labels = Labels {}
  label = Label { face: :words("", "N"), places: [0.0, 9.0, 10.0].map(x => Pixel { x, y: 0.0 }) }
  expect labels.add(label)
  expect labels.add(label)
  expect not labels.add(label)
  expect labels.placed.map(placed => placed.area.centre) == [label.places[0], label.places[2]]
}

test "every arc is named, at every latitude" {
  for degrees in -90..=90 by 3 {
    latitude = F64(degrees)
    drawn = draw(Garden("", latitude, []), [])
    for month in Month.all {
      has_arc = not sun.daylight(latitude, month.sample_date()).is_empty()
      expect drawn.text().contains(">{month.short_title()}<") == has_arc
    }
  }
}

test "two trees in the same place both get a number" {
  crown = Crown { centre: direction(0.0, 40.0).times(10.0), radius: 4.0, half_height: 4.0 }
  tree = Obstacle { name: "Elm", kind: :tree([]), shape: :crown(crown) }
  drawn = draw(Garden("", 50.0, [tree, tree]), [0, 1])
  expect drawn.text().contains(">1<") and drawn.text().contains(">2<")
}

test "where there's room for one number, the bigger taker gets it" {
  crown = Crown { centre: direction(0.0, 30.0).times(100.0), radius: 1.0, half_height: 1.0 }
  tree = Obstacle { name: "Elm", kind: :tree([]), shape: :crown(crown) }
  drawn = draw(Garden("", 50.0, [tree, tree]), [1, 0])
  expect drawn.text().contains(">2<") and not drawn.text().contains(">1<")
}

test "each piece has its group's number, in its own colour" {
  pieces: List<(Text, Kind)> = [
    ("Hedge", :tree([])),
    ("Hedge", :tree(Month.all)),
    ("Elm", :tree([])),
  ]
  obstacles = List.filled_by(3, index => {
    centre = direction(50.0 * F64(index), 40.0).times(10.0)
    shape = Shape.crown(Crown { centre, radius: 2.0, half_height: 2.0 })
    Obstacle { name: pieces[index].0, kind: pieces[index].1, shape }
  })

  drawn = draw(Garden("", 50.0, obstacles).by_name(), [1, 0]).text()
  badges = drawn.split_text("class='badge ")
    .list()[1..]
    .map(badge => { "{badge.cut('\'').0} {words_in(badge)[0]}" })

  expect badges == ["deciduous 3", "deciduous 1", "evergreen 1"]
}

// The direction that a place on the chart stands for.
fn toward(place: Pixel) -> Vector {
  east = (place.x - sky_chart.centre.x) / sky_chart.radius
  north = (sky_chart.centre.y - place.y) / sky_chart.radius
  Vector { east, north, up: (1.0 - east * east - north * north) / 2.0 }
}

test "every place for a number is on its crown, even one that curves along the horizon" {
  (radius, half_height) = each((8.5, 0.16), (20.0, 1.0), (4.0, 4.0), (0.5, 9.0))
  centre = Vector { east: 23.2, north: 2.7, up: half_height + 0.17 }
  shape = Shape.crown(Crown { centre, radius, half_height })
  expect badge_places(shape).all(place => shape.hides(toward(place)))
}

test "a narrow wall that lies under an hour's label still gets its number" {
  panel = Panel {
    from: Point { east: 17.0, north: 7.0 },
    to: Point { east: 20.0, north: 10.0 },
    height: 7.0,
  }

  wall = Obstacle { name: "Gable", kind: :wall, shape: :panels([panel]) }
  words = words_in(draw(Garden("", 22.0, [wall]), [0]).text())
  expect words.has("1") and words.has("6h")
}

// All that's written on a chart apart from its degrees, in alphabetical order.
fn names_on_chart(latitude: Latitude, obstacles: [Obstacle]) -> List<Text> {
  ranked = List.filled_by(obstacles.size, index => index)
  drawn = draw(Garden("", latitude, obstacles), ranked)
  words_in(drawn.text()).filter(word => not word.ends_with("°")).sorted()
}

// A speck has room for its number in just one place.
fn expect_room_for_speck(latitude: Latitude, place: Vector) {
  crown = Crown { centre: place.times(1000.0 / place.length()), radius: 0.1, half_height: 0.1 }
  speck = Obstacle { name: "Speck", kind: :tree([]), shape: :crown(crown) }
  expect names_on_chart(latitude, [speck]) == (names_on_chart(latitude, []) + ["1"]).sorted()
}

test "an obstacle that's by any hour or month gets its number, and they keep their names" {
  latitude = F64(each(-90, -67, -34, 0, 5, 22, 41, 52, 60, 66, 78))
  for hour in 0..24 {
    for place in hour_places(latitude, hour).first_items(1) {
      if toward(place).up > 0.0 { expect_room_for_speck(latitude, toward(place)) }
    }
  }

  for month in Month.all {
    for place in month_places(latitude, month).first_items(1) {
      expect_room_for_speck(latitude, Vector { ..toward(place), up: max(toward(place).up, 0.001) })
    }
  }
}

type Tenths = Int where 0 <= it < 3600

test "a lone obstacle gets its number wherever it is, and no hour or month loses its name" (
  latitude: Tenths,
  bearing: Tenths,
  altitude: Tenths,
) {
  place = direction(F64(bearing) / 10.0, F64(altitude + 1) / 40.0)
  expect_room_for_speck(F64(latitude) / 20.0 - 90.0, place)
}

type Few = Int where 0 <= it < 4

data Piece { name: Few, site: Few }

type Pieces = List<Piece> where it.size <= 10

// The sites are in a row in the northern sky, clear of the hours and months.
fn Piece.tree(self, degrees_apart: F64, radius: F64) -> Obstacle {
  centre = direction(degrees_apart * (F64(@site) - 1.5), 50.0).times(100.0)
  shape = Shape.crown(Crown { centre, radius, half_height: radius })
  Obstacle { name: "Group {@name}", kind: :tree([]), shape }
}

fn in_some_order(garden: Garden, keys: [u8; 4]) -> List<Int> {
  List.filled_by(garden.groups.count(), group => group).sorted_by(group => keys[group])
}

// These are specks, so each site has room for just one number.
test "in the list's order, each group takes its first free site, and then each takes the rest" (
  pieces: Pieces,
  keys: [u8; 4],
) {
  garden = Garden("", 50.0, pieces.map(piece => piece.tree(40.0, 0.01))).by_name()
  ranked = in_some_order(garden, keys)
  var number_at = Map<Int, Int>()
  for is_first_round in [true, false] {
    for group in ranked {
      for index in garden.groups.pieces[group] {
        if number_at.has(pieces[index].site) { continue }
        number_at[pieces[index].site] = garden.groups.number(group)
        if is_first_round { break }
      }
    }
  }

  drawn = draw(garden, ranked).text()
  expect drawn.count("class='badge ") == number_at.size
  for site, number in number_at {
    place = pixel(direction(40.0 * (F64(site) - 1.5), 50.0))
    expect drawn.contains(svg.badge("deciduous", place, number).text())
  }
}

fn numbers_on(garden: Garden, ranked: [Int]) -> Set<Int> {
  Set.of(words_in(draw(garden, ranked).text()).filter_map(word => word.to_int()))
}

test "more pieces for a group that has its number never cost another group its own" (
  pieces: Pieces,
  more: Pieces,
  keys: [u8; 4],
  size: Few,
) {
  trees = (pieces + more).map(piece => piece.tree(6.0, F64(3 * size + 1)))
  before = Garden("", 50.0, copy trees[..pieces.size]).by_name()
  ranked = in_some_order(before, keys)
  numbers = numbers_on(before, ranked)
  extra = trees[pieces.size..].filter(tree => {
    numbers.any(number => trees[number - 1].name == tree.name)
  })

  expect numbers_on(Garden("", 50.0, before.obstacles + extra).by_name(), ranked) == numbers
}
