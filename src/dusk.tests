import math { tau }

fn night_of(date: Str) -> Night { time.Date.parse(date) else panic("that's a date") }

fn is_near(found: Moment?, expected: Str) -> Bool {
  found is some(at) and time.parse(expected) is some(wanted) and -2m <= at - wanted <= 2m
}

test "dusk is at the familiar times in London, New York and Sydney" {
  expect is_near(dusk(51.507, -0.128, night_of("2027-06-21")), "2027-06-21T22:09:00+01:00")
  expect is_near(dusk(51.507, -0.128, night_of("2027-12-21")), "2027-12-21T16:34:00Z")
  expect is_near(dusk(40.713, -74.006, night_of("2027-06-21")), "2027-06-21T21:04:00-04:00")
  expect is_near(dusk(-33.869, 151.209, night_of("2027-12-21")), "2027-12-21T20:35:00+11:00")
}

test "there's no dusk in a white night, in a polar night or at a pole" {
  expect dusk(63.43, 10.39, night_of("2027-06-21")) is none
  expect dusk(78.22, 15.65, night_of("2027-12-21")) is none
  expect dusk(each(90.0, -90.0), 0.0, night_of(each("2027-06-21", "2027-12-21"))) is none
}

test "just south of the white nights, dusk comes after midnight" {
  expect dusk(60.17, 24.94, night_of("2027-06-21")) is some(at)
    and time.parse("2027-06-22T00:30:00+03:00") is some(earliest)
    and earliest < at < earliest + 30m
}

// Dusk by another method: the sunrise equation, with Spencer's series for the declination and the
// equation of time. It's good to a few minutes.
fn textbook_dusk(latitude: F64, longitude: F64, date: time.Date) -> Moment {
  days = F64(date.day_number() - 10_957) + 0.25 - longitude / 360.0  // from 2000-01-01 at noon
  year = tau * days / 365.2422
  declination = 0.006918
    - 0.399912 * year.cos()
    + 0.070257 * year.sin()
    - 0.006758 * (2.0 * year).cos()
    + 0.000907 * (2.0 * year).sin()
    - 0.002697 * (3.0 * year).cos()
    + 0.00148 * (3.0 * year).sin()
  minutes_fast = 229.18 * (
    0.000075 + 0.001868 * year.cos() - 0.032077 * year.sin() - 0.014615 * (2.0 * year).cos()
      - 0.040849 * (2.0 * year).sin()
  )

  north = latitude.to_radians()
  cosine = (-0.104528 - north.sin() * declination.sin()) / (north.cos() * declination.cos())
  minutes = 720.0 + 4.0 * (cosine.acos().to_degrees() - longitude) - minutes_fast
  date.start_of_day() + 1s * ((minutes * 60.0).to_int() else panic("there's a dusk"))
}

type TemperateLatitude = Int where -55 <= it <= 55
type WholeLongitude = Int where -180 <= it <= 180
type DayOfCentury = Int where 0 <= it < 36_525

test "dusk agrees with the sunrise equation" (
  north: TemperateLatitude,
  east: WholeLongitude,
  day: DayOfCentury,
) {
  night = night_of("2000-01-01").plus_days(day) else panic("that's a date")
  found = dusk(F64(north), F64(east), night) else panic("there's a dusk at this latitude")
  expect -3m <= found - textbook_dusk(F64(north), F64(east), night) <= 3m
}

test "anywhere on earth, a night isn't over until its last possible step has passed" (
  latitude: Latitude,
  longitude: Longitude,
  day: DayOfCentury,
) {
  night = night_of("2000-01-01").plus_days(day) else panic("that's a date")
  for east in [longitude, -180.0, 180.0] {
    if dusk(latitude, east, night) is some(at) { expect not is_over(night, at + 24h) }
  }
}
