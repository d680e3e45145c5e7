import ./light { Obstacle }
import ./shapes { Crown }

test "a label takes the first free place, and there may be none" {
  var labels = Labels {}
  places = [0.0, 9.0, 10.0].map(x => Pixel { x, y: 0.0 })
  expect labels.reserve(places, 10.0, 10.0) == places[0]
  expect labels.reserve(places, 10.0, 10.0) == places[2]
  expect labels.reserve(places, 10.0, 10.0) is none
}

test "every arc is named, at every latitude" {
  for degrees in -90..=90 by 3 {
    latitude = F64(degrees)
    drawn = draw(Garden { name: "", latitude, obstacles: [] }, [])
    for month in Month.all {
      has_arc = not sun.daylight(latitude, sky_chart.charted_day(month)).is_empty()
      expect drawn.text().contains(">{month.short_title()}<") == has_arc
    }
  }
}

test "two trees in the same place both get a number" {
  crown = Crown { centre: direction(0.0, 40.0).times(10.0), radius: 4.0, half_height: 4.0 }
  tree = Obstacle { name: "Elm", kind: :tree([]), shape: :crown(crown) }
  drawn = draw(Garden { name: "", latitude: 50.0, obstacles: [tree, tree] }, [0, 1])
  expect drawn.text().contains(">1<") and drawn.text().contains(">2<")
}

test "where there's room for one number, the bigger taker gets it" {
  crown = Crown { centre: direction(0.0, 30.0).times(100.0), radius: 1.0, half_height: 1.0 }
  tree = Obstacle { name: "Elm", kind: :tree([]), shape: :crown(crown) }
  drawn = draw(Garden { name: "", latitude: 50.0, obstacles: [tree, tree] }, [1, 0])
  expect drawn.text().contains(">2<") and not drawn.text().contains(">1<")
}
