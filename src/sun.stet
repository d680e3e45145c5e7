// Where the sun is. Angles are in degrees, and times are solar: the sun is highest at 12:00.
import ./calendar { Date }
import ./vector { Vector }

pub type Latitude = F64 where -90.0 <= it <= 90.0, "must be from -90 (south) to 90 (north)"

pub const axial_tilt = 23.44
pub const minutes_in_day = 1440

// How far the sun is north of the equator. This is the Astronomical Almanac's short formula, for
// noon at Greenwich in 2026, which is midway between leap years.
pub fn declination(date: Date) -> F64 {
  days_since_2000 = F64(9496 + date.day_of_year())
  mean_longitude = 280.460 + 0.9856474 * days_since_2000
  anomaly = (357.528 + 0.9856003 * days_since_2000).to_radians()
  longitude = mean_longitude + 1.915 * anomaly.sin() + 0.020 * (2.0 * anomaly).sin()
  (axial_tilt.to_radians().sin() * longitude.to_radians().sin()).asin().to_degrees()
}

// The unit vector toward the sun.
pub fn position(latitude: Latitude, declination: F64, hour: F64) -> Vector {
  tilt = latitude.to_radians()
  hour_angle = (15.0 * (hour - 12.0)).to_radians()
  along_axis = declination.to_radians().sin()
  from_axis = declination.to_radians().cos()
  toward_noon = from_axis * hour_angle.cos()
  Vector {
    east: -from_axis * hour_angle.sin(),
    north: along_axis * tilt.cos() - toward_noon * tilt.sin(),
    up: along_axis * tilt.sin() + toward_noon * tilt.cos(),
  }
}

// Where the sun is in the middle of each minute of the day and night.
pub spec fn suns_around_clock(latitude: Latitude, date: Date) -> [Vector] {
  range_list(0, 24 * 60)
    .map(minute => position(latitude, declination(date), (F64(minute) + 0.5) / 60.0))
}

// The definition of a day's daylight: the minutes in which the sun is above the horizon.
pub spec fn suns_on(latitude: Latitude, date: Date) -> [Vector] {
  suns_around_clock(latitude, date).filter(sun => sun.up > 0.0)
}

// The sun's position in the middle of each minute, from midnight to midnight.
pub fn around_clock(latitude: Latitude, date: Date) -> List<Vector> {
  claim identical(result, suns_around_clock(latitude, date))

  today = declination(date)
  all_day = List.filled_by(minutes_in_day, minute => {
    position(latitude, today, (F64(minute) + 0.5) / 60.0)
  })

  prove every minute in 0..1440 {
    identical(
      suns_around_clock(latitude, date)[minute],
      position(latitude, declination(date), (F64(minute) + 0.5) / 60.0),
    )
  }

  all_day
}

// The sun's position in the middle of each minute of daylight, in order of time.
pub fn daylight(latitude: Latitude, date: Date) -> List<Vector> {
  claim identical(result, suns_on(latitude, date))

  around_clock(latitude, date).filter(sun => sun.up > 0.0)
}
