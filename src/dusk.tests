import math { tau }

fn night_of(date: Str) -> Night { time.Date.parse(date) else panic("that's a date") }

fn moment_of(text: Str) -> Moment { time.parse(text) else panic("that's a time") }

fn is_near(found: Moment?, expected: Str) -> Bool {
  found is some(at) and time.parse(expected) is some(wanted) and -2m <= at - wanted <= 2m
}

test "dusk is at the familiar times in London, New York and Sydney" {
  expect is_near(dusk(51.507, -0.128, night_of("2027-06-21")), "2027-06-21T22:09:00+01:00")
  expect is_near(dusk(51.507, -0.128, night_of("2027-12-21")), "2027-12-21T16:34:00Z")
  expect is_near(dusk(40.713, -74.006, night_of("2027-06-21")), "2027-06-21T21:04:00-04:00")
  expect is_near(dusk(-33.869, 151.209, night_of("2027-12-21")), "2027-12-21T20:35:00+11:00")
}

test "there's no dusk in a white night, in a polar night or at a pole" {
  expect dusk(63.43, 10.39, night_of("2027-06-21")) is none
  expect dusk(78.22, 15.65, night_of("2027-12-21")) is none
  expect dusk(each(90.0, -90.0), 0.0, night_of(each("2027-06-21", "2027-12-21"))) is none
}

test "just south of the white nights, dusk comes after midnight" {
  expect dusk(60.17, 24.94, night_of("2027-06-21")) is some(at)
    and time.parse("2027-06-22T00:30:00+03:00") is some(earliest)
    and earliest < at < earliest + 30m
}

// Dusk by another method: the sunrise equation, with Spencer's series for the declination and the
// equation of time. It's good to a few minutes.
fn textbook_dusk(latitude: F64, longitude: F64, date: time.Date) -> Moment {
  days = F64(date.day_number() - 10_957) + 0.25 - longitude / 360.0  // from 2000-01-01 at noon
  year = tau * days / 365.2422
  declination = 0.006918
    - 0.399912 * year.cos()
    + 0.070257 * year.sin()
    - 0.006758 * (2.0 * year).cos()
    + 0.000907 * (2.0 * year).sin()
    - 0.002697 * (3.0 * year).cos()
    + 0.00148 * (3.0 * year).sin()
  minutes_fast = 229.18 * (
    0.000075 + 0.001868 * year.cos() - 0.032077 * year.sin() - 0.014615 * (2.0 * year).cos()
      - 0.040849 * (2.0 * year).sin()
  )

  north = latitude.to_radians()
  cosine = (-0.104528 - north.sin() * declination.sin()) / (north.cos() * declination.cos())
  minutes = 720.0 + 4.0 * (cosine.acos().to_degrees() - longitude) - minutes_fast
  date.start_of_day() + 1s * ((minutes * 60.0).to_int() else panic("there's a dusk"))
}

type TemperateLatitude = Int where -55 <= it <= 55
type WholeLongitude = Int where -180 <= it <= 180
type DayOfCentury = Int where 0 <= it < 36_525

test "dusk agrees with the sunrise equation" (
  north: TemperateLatitude,
  east: WholeLongitude,
  day: DayOfCentury,
) {
  night = night_of("2000-01-01").plus_days(day) else panic("that's a date")
  found = dusk(F64(north), F64(east), night) else panic("there's a dusk at this latitude")
  expect -3m <= found - textbook_dusk(F64(north), F64(east), night) <= 3m
}

// The sun's place by the fuller method in Meeus's Astronomical Algorithms, chapters 12 and 25,
// which allows for the orbit's drift, aberration and nutation. Angles are in degrees.
data SunPlace { right_ascension: F64, declination: F64, sidereal_time: F64 }

fn sin(degrees: F64) -> F64 { degrees.to_radians().sin() }
fn cos(degrees: F64) -> F64 { degrees.to_radians().cos() }

fn meeus_sun(at: Moment) -> SunPlace {
  days = F64(at.seconds()) / 86_400.0 + 2_440_587.5 - 2_451_545.0
  t = days / 36_525.0
  anomaly = 357.52911 + 35_999.05029 * t - 0.0001537 * t * t
  center = (1.914602 - 0.004817 * t - 0.000014 * t * t) * sin(anomaly)
    + (0.019993 - 0.000101 * t) * sin(2.0 * anomaly)
    + 0.000289 * sin(3.0 * anomaly)
  node = 125.04 - 1934.136 * t
  nutation = -0.00478 * sin(node)
  longitude = 280.46646 + 36_000.76983 * t + 0.0003032 * t * t + center - 0.00569 + nutation
  tilt = 23.4392911 - 0.0130042 * t + 0.00256 * cos(node)

  SunPlace {
    right_ascension: (cos(tilt) * sin(longitude)).atan2(cos(longitude)).to_degrees(),
    declination: (sin(tilt) * sin(longitude)).asin().to_degrees(),
    sidereal_time: 280.46061837
      + 360.98564736629 * days
      + 0.000387933 * t * t
      + nutation * cos(tilt),
  }
}

fn is_angle(found: F64, expected: F64) -> Bool { cos(found - expected) > cos(0.0002) }

test "the fuller method gives the book's worked examples" {
  sun = meeus_sun(moment_of("1992-10-13T00:00:00Z"))
  expect is_angle(sun.right_ascension, 198.38083) and is_angle(sun.declination, -7.78507)
  expect is_angle(meeus_sun(moment_of("1987-04-10T00:00:00Z")).sidereal_time, 197.69223)
}

// Returns how many degrees the sun is above the altitude of civil dusk.
fn light_at(latitude: F64, longitude: F64, at: Moment) -> F64 {
  sun = meeus_sun(at)
  hour_angle = sun.sidereal_time + longitude - sun.right_ascension
  sine =
    sin(latitude) * sin(sun.declination) + cos(latitude) * cos(sun.declination) * cos(hour_angle)
  sine.clamp(-1.0, 1.0).asin().to_degrees() + 6.0
}

// How far apart the two methods may put the sun, in degrees.
const leeway = 0.02

// Checks a night against the fuller method, and returns whether it has a dusk. Where the sun only
// grazes 6°, a tiny angle is a long time, so beyond 60 degrees this only compares angles.
fn check_night(latitude: Latitude, longitude: Longitude, night: Night) -> Bool {
  // The sun is highest and lowest within 17 minutes of these times.
  noon = night.start_of_day() + 12h - 1s * (longitude * 240.0).to_int_clamped(-43_200, 43_200)
  midnight = noon + 12h

  if dusk(latitude, longitude, night) is some(at) {
    expect light_at(latitude, longitude, at).abs() <= leeway
    expect noon - 17m <= at <= midnight + 17m
    if latitude.abs() <= 60.0 {
      expect light_at(latitude, longitude, at - 20s) > 0.0
      expect light_at(latitude, longitude, at + 20s) < 0.0
    } else if latitude.abs() <= 66.0 {
      // not dawn
      expect light_at(latitude, longitude, at - 10m) > light_at(latitude, longitude, at)
    }

    return true
  }

  near = List.filled_by(35, minutes => 1m * (minutes - 17))
  stays_light = near.all(offset => light_at(latitude, longitude, midnight + offset) > -leeway)
  stays_dark = near.all(offset => light_at(latitude, longitude, noon + offset) < leeway)
  expect stays_light or stays_dark
  false
}

test "anywhere on earth, dusk is when the sun reaches 6°, and there's none only if it doesn't" (
  latitude: Latitude,
  longitude: Longitude,
  day: DayOfCentury,
) {
  night = night_of("2000-01-01").plus_days(day) else panic("that's a date")
  _ = check_night(latitude, longitude, night)
}

test "up to 66 degrees, every night of a year is right, as the nights without dusk begin and end" {
  year = night_of(each("2000-01-01", "2027-01-01", "2099-01-01"))
  (side, longitude) = each((1.0, 25.0), (1.0, -150.0), (-1.0, 180.0))
  for half_degrees in 110..=132 {
    latitude = side * F64(half_degrees) / 2.0
    var white_nights = 0
    for day in 0..365 {
      night = year.plus_days(day) else panic("that's a date")
      if not check_night(latitude, longitude, night) { white_nights += 1 }
    }

    // At midsummer the sun stays within 6° of the horizon beyond 90° - 23.44° - 6°.
    expect (white_nights > 0) == (latitude.abs() > 60.56)
  }
}

test "anywhere on earth, a night isn't over until its last possible step has passed" (
  latitude: Latitude,
  longitude: Longitude,
  day: DayOfCentury,
) {
  night = night_of("2000-01-01").plus_days(day) else panic("that's a date")
  for east in [longitude, -180.0, 180.0] {
    if dusk(latitude, east, night) is some(at) { expect not is_over(night, at + 24h) }
  }
}

test "a night is near from a day before its date begins, until three days after" {
  night = night_of("2027-03-03")
  begins = night.start_of_day()
  expect stage(night, begins - 24h - 1ms) is :later and stage(night, begins - 24h) is :near
  expect stage(night, begins + 72h - 1ms) is :near and stage(night, begins + 72h) is :over
}

test "the near nights are just those whose stage is near, in order" {
  date = each(
    time.Date { year: 1999, month: 12, day: 31 },
    time.Date { year: 2027, month: 3, day: 1 },
    time.Date { year: 2100, month: 1, day: 1 },
  )

  now = date.start_of_day() + each(-1ms, 0s, 12h)
  around = List.filled_by(20, n => time.Date.from_day_number(date.day_number() - 10 + n))
  nights = around.filter_map(it => Night.of(it))
  expect near_nights(now) == nights.filter(night => stage(night, now) is :near)
}
