// The run of hours that's being rated.
import time { Timestamp }
import ./mistakes { Refusal }

pub type Hours { first: Moment, pub readonly count: Size }

// Returns none if the hours would run past the year 9999.
pub fn Hours.of(first: Timestamp, count: Int) -> Hours? {
  require count >= 1

  room = (Moment.from_ms(time.max_millis) - first.moment()).seconds() / 3600 + 1
  if count > room { return none }
  Hours { first: first.moment(), count }
}

// Returns how many hours `start` is after the first. A time that falls between two hours is
// refused, since rounding it could put weather in the wrong one.
pub fn Hours.offset(self, start: Timestamp) -> Int {
  micros = (start.moment() - @first).micros()
  hour = 1h.micros()
  if micros % hour != 0 {
    fail Refusal { message: "hour: must be a whole number of hours from {@text(0)}" }
  }

  micros / hour
}

// Returns the position of the hour that starts at `start`, or none if it isn't being rated.
pub fn Hours.find(self, start: Timestamp) -> Size? {
  position = @offset(start)
  if 0 <= position < @count { position } else { none }
}

// When an hour starts, in UTC.
pub fn Hours.text(self, position: Size) -> Text { "{Timestamp.of(@first + 1h * position)}" }

// Finds hours by how they're written, and only reads each text once.
pub type HourCache { hours: Hours, by_text: Map<Text, Size?> }

pub fn HourCache.new(hours: Hours) -> HourCache { HourCache { hours, by_text: Map() } }

// Returns what `Hours.find` does for the time that `text` gives.
pub inline fn HourCache.find(edit self, text: Str) -> Size? {
  if @by_text.get(text) is some(known) { return known }
  start = Timestamp.read(text) else fail Refusal { message: "hour: must be a date and time" }
  found = @hours.find(start)
  @by_text[text] = found
  found
}

fn at(text: Str) -> Timestamp { Timestamp.read(text) else panic("that's a time") }

test "hours are found by their start, in any time zone" {
  hours = Hours.of(at("2027-01-07T23:00:00Z"), 2) else panic("they fit")
  expect hours.find(at("2027-01-07T23:00:00Z")) == 0
  expect hours.find(at("2027-01-08T05:30:00+05:30")) == 1
  expect hours.find(at(each("2027-01-07T22:00:00Z", "2027-01-08T01:00:00Z"))) is none
  expect hours.find(at(each("0000-01-01T00:00:00Z", "9999-12-31T23:00:00Z"))) is none
  expect hours.find(at(each("2027-01-07T22:30:00Z", "2027-01-07T23:00:01Z"))) fails Refusal { .. }
  expect hours.text(1) == "2027-01-08T00:00:00Z"
}

test "hours end with the year 9999" {
  expect Hours.of(at("9999-12-31T22:00:00Z"), 2)?.text(1) == "9999-12-31T23:00:00Z"
  expect Hours.of(at("9999-12-31T22:00:00Z"), 3) is none
}
