import ./calendar { Month }
import ./vector

const midsummer = Date { month: :jun, day: 21 }
const midwinter = Date { month: :dec, day: 21 }

fn is_at(sun: Vector, bearing: F64, altitude: F64) -> Bool {
  sun.dot(vector.direction(bearing, altitude)) > (0.1).to_radians().cos()
}

test "the declination matches the almanac" {
  expect (declination(Date { month: :jan, day: 1 }) + 22.98).abs() < 0.05
  expect declination(Date { month: :mar, day: 20 }).abs() < 0.1
  expect (declination(midsummer) - 23.44).abs() < 0.01
  expect declination(Date { month: :sep, day: 22 }) > 0.0
  expect declination(Date { month: :sep, day: 23 }) < 0.0
  expect (declination(midwinter) + 23.44).abs() < 0.01
}

test "the noon sun is south of London, north of Sydney, and on either side of Singapore" {
  expect is_at(position(51.5, 23.44, 12.0), 180.0, 61.94)
  expect is_at(position(-33.9, 23.44, 12.0), 0.0, 32.66)
  expect is_at(position(1.3, 23.44, 12.0), 0.0, 67.86)
  expect is_at(position(1.3, -23.44, 12.0), 180.0, 65.26)
}

test "at an equinox the sun rises due east at six, and sets due west" (latitude: Latitude) {
  expect is_at(position(latitude, 0.0, 6.0), 90.0, 0.0)
  expect is_at(position(latitude, 0.0, 18.0), 270.0, 0.0)
}

test "the poles and the Arctic have midnight sun and polar night" {
  expect daylight(each(70.0, 90.0), midsummer).size == 1440
  expect daylight(each(70.0, 90.0), midwinter).size == 0
  expect daylight(-90.0, midsummer).size == 0
  expect daylight(-90.0, midwinter).size == 1440
}

test "a day is as long as the sunrise equation says" (latitude: Latitude, month: Month) {
  for date in month.dates() {
    cosine = -latitude.to_radians().tan() * declination(date).to_radians().tan()

    // Beyond -1 or 1 the sun never sets, or never rises.
    minutes = 8.0 * cosine.clamp(-1.0, 1.0).acos().to_degrees()
    expect (F64(daylight(latitude, date).size) - minutes).abs() <= 1.0001
  }
}
