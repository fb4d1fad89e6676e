// Works out civil dusk, which is when the sun's center sinks to 6° below the horizon. The sun's
// position is from the Astronomical Almanac's low-precision formulas, which are good to about
// 0.01°.
import time

pub type Latitude = F64 where -90.0 <= it <= 90.0     // degrees north
pub type Longitude = F64 where -180.0 <= it <= 180.0  // degrees east

// A night is named by the date of its evening. The formulas drift outside these years.
pub type Night = time.Date where 2000 <= it.year <= 2099, "must be in the years 2000 to 2099"

const dusk_altitude = -6.0
const seconds_per_day = 86_400
const seconds_per_degree = 240.0  // of the earth's turning

// The formulas count days from noon UTC on 2000-01-01. This is that time in Unix seconds.
const j2000 = 946_728_000

// Both angles are in degrees. The hour angle is how far the sun has gone past noon at Greenwich.
type Sun { declination: F64, hour_angle: F64 }

fn sun_at(unix_seconds: Int) -> Sun {
  days = F64(unix_seconds - j2000) / F64(seconds_per_day)
  mean_longitude = 280.460 + 0.9856474 * days
  anomaly = (357.528 + 0.9856003 * days).to_radians()
  longitude = (mean_longitude + 1.915 * anomaly.sin() + 0.020 * (2.0 * anomaly).sin()).to_radians()
  tilt = (23.439 - 0.0000004 * days).to_radians()
  right_ascension = (tilt.cos() * longitude.sin()).atan2(longitude.cos()).to_degrees()

  Sun {
    declination: (tilt.sin() * longitude.sin()).asin().to_degrees(),
    hour_angle: 360.0 * days + mean_longitude - right_ascension,
  }
}

fn is_dark(latitude: Latitude, longitude: Longitude, unix_seconds: Int) -> Bool {
  sun = sun_at(unix_seconds)
  (north, declination) = (latitude.to_radians(), sun.declination.to_radians())
  hour_angle = (sun.hour_angle + longitude).to_radians()
  sine = north.sin() * declination.sin() + north.cos() * declination.cos() * hour_angle.cos()
  sine <= dusk_altitude.to_radians().sin()
}

// Returns when the sun is highest on that date, in Unix seconds.
fn solar_noon(longitude: Longitude, date: time.Date) -> Int {
  mean_noon = date.day_number() * seconds_per_day + seconds_per_day / 2 - turning_time(longitude)
  turns = (sun_at(mean_noon).hour_angle + longitude) / 360.0
  mean_noon - turning_time((turns - turns.round()) * 360.0)
}

// Returns how many seconds the earth takes to turn by this angle.
fn turning_time(degrees: F64) -> Int {
  (degrees * seconds_per_degree).to_int(-43_200, 43_200) else panic("it's half a turn at most")
}

// Returns dusk to the second. Far from the equator there may be none, in a summer night that never
// gets that dark, or after a winter day that never gets that light.
pub fn dusk(latitude: Latitude, longitude: Longitude, night: Night) -> Moment? {
  // So a rollout is never deleted, or left uncorrected, while it has a switch to come.
  claim if result is some(at) { not is_over(night, at + 1m * 1439) }

  // The sun sinks from noon to midnight, so dusk can be found by halving that span.
  var light = solar_noon(longitude, night)
  var dark = light + seconds_per_day / 2
  if is_dark(latitude, longitude, light) or not is_dark(latitude, longitude, dark) { return none }

  while dark - light > 1 {
    middle = light + (dark - light) / 2
    if is_dark(latitude, longitude, middle) { dark = middle } else { light = middle }
  }

  Moment.from_seconds(dark)
}

// Returns whether all of that night's switching times have passed, wherever the segment is. Dusk
// can be about 36 hours after the date begins in UTC, and a step 24 hours after that.
pub fn is_over(night: Night, now: Moment) -> Bool {
  claim never panics

  now >= over_from(night)
}

pub fn over_from(night: Night) -> Moment { night.start_of_day() + 72h }

// A night is later, then near, and then over. Near nights come first, for turns and for room.
pub type Stage = later | near | over

pub fn near_from(night: Night) -> Moment { night.start_of_day() - 24h }

pub fn stage(night: Night, now: Moment) -> Stage {
  if is_over(night, now) { :over } else if now >= near_from(night) { :near } else { :later }
}

// Returns the nights that are near, earliest first.
pub fn near_nights(now: Moment) -> List<Night> {
  claim every night in result { stage(night, now) is :near }
  claim every night: Night {
    if stage(night, now) is :near { result.has(night) }
  }

  claim every i in 0..result.size, j in 0..i { result[j].day_number() < result[i].day_number() }

  today = time.date(now)

  // So the loop comes to each of them.
  prove every night: Night {
    days = night.day_number() - today.day_number()
    if stage(night, now) is :near { -2 <= days < 2 and today.plus_days(days) == some(night) }
  }

  var nights = List<Night>()
  for days in -2..2 {
    if today.plus_days(days) is some(date) and Night.of(date) is some(night) { nights.push(night) }
  }

  nights
}
