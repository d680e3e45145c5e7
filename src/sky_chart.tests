import ./samples { screen }

fn count(picture: Html, class: Str) -> Int { picture.text().count("class='{class}'") }

test "each arc is drawn with its own month's leaves" {
  obstacles: List<Obstacle> = [screen(:tree([:apr, :may, :jun]), 1.0)]
  chart = draw(Garden("", 45.0, obstacles))
  expect (count(chart, "sunny"), count(chart, "dappled"), count(chart, "shaded")) == (12, 9, 3)
}

test "there are hour lines and arcs only where the sun is up" {
  london = draw(Garden("", 51.5, []))
  expect (count(london, "hour"), count(london, "sunny")) == (17, 12)
  pole = draw(Garden("", each(-90.0, 90.0), []))
  expect (count(pole, "hour"), count(pole, "sunny")) == (24, 6)
}

test "no two arcs lie on one another" {
  declinations = Month.all.map(month => sun.declination(month.sample_date())).sorted_by(it => it)
  for index in 1..12 { expect declinations[index] - declinations[index - 1] > 1.5 }
}

test "a tree that's right over the spot has no trunk on the chart" {
  expect count(draw_trunk(Vector { east: 0.0, north: 0.0, up: 4.0 }), "trunk") == 0
  expect count(draw_trunk(Vector { east: 0.0, north: 1.0, up: 4.0 }), "trunk") == 1
}
