// Input files for the tests.
import time
import ./hours { Hours }
import ./weather { Weather }

pub const spans_header = "line,span,bearing_deg,limit_c,diameter_mm,resistance_ohm_km,"
  + "resistance_per_c,emissivity,absorptivity,still_cooling,wind_cooling,along_share\n"

// The columns after limit_c, for a common conductor.
pub const drake = "28.14,0.07143,0.00393,0.8,0.8,0.254,1.75,0.388"

// North turns a corner, and South has one span, with a lower limit.
pub const spans =
  spans_header + "North,1-2,0,100,{drake}\nSouth,1-2,45,75,{drake}\nNorth,2-3,90,100,{drake}\n"

pub const weather_header = "line,span,hour,air_c,wind_m_s,wind_from_deg,sun_w_m2\n"

// At noon the wind blows along North's second span, and an hour later along its first. South has
// no wind speed at noon, and no row after that.
pub const forecast = weather_header
  + "North,1-2,2027-01-07T12:00:00Z,5,4,270,300\n"
  + "North,2-3,2027-01-07T12:00:00Z,5,4,270,300\n"
  + "South,1-2,2027-01-07T12:00:00Z,8,,315,350\n"
  + "North,1-2,2027-01-07T13:00:00Z,6,2,180,250\n"
  + "North,2-3,2027-01-07T13:00:00Z,6,2,180,250\n"

pub const stations_header = "line,span,station,wind_share,air_offset_c\n"
pub const station_weather_header = "station,hour,air_c,wind_m_s,wind_from_deg,sun_w_m2\n"

pub const worst = Weather { air: 40.0, wind: 0.6, angle: 0.0, sun: 1000.0 }

// The two hours that the sample weather is for.
pub fn two_hours() -> Hours {
  noon = time.Timestamp.read("2027-01-07T12:00:00Z") else panic("that's a time")
  Hours.of(noon, 2) else panic("they fit")
}

pub const flows_header = "line,hour,planned_a\n"

// North is at its rating at noon, and just over it, in reverse, an hour later.
pub const flows = flows_header
  + "North,2027-01-07T13:00:00Z,-1212.5\n"
  + "North,2027-01-07T12:00:00Z,1369\n"
  + "South,2027-01-07T13:00:00Z,600\n"

// Passes on the file with each byte removed, and with each of some bytes added or put in its place.
pub fn each_damaged(file: [u8], check: fn([u8])) {
  for at in 0..file.size {
    (before, after) = (file[..at], file[at..])
    check(before)
    check(concat([before, after[1..]]))
    for byte in ",\"\r\n 139-.e".bytes + [0, 0xff] {
      check(concat([before, [byte], after]))
      check(concat([before, [byte], after[1..]]))
    }
  }
}
