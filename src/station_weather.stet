// Reads a weather file that goes by station, for station_forecast.stet.
import csv
import io
import time { Timestamp }
import ./grid { Name }
import ./hours { Hours }
import ./mistakes { BadRow }
import ./pieces { Piece, Pieces }
import ./rows
import ./series { Offsets, Series }
import ./stations { Stations }
import ./weather { AirCelsius, Bearing, Reading, Sunshine, WindSpeed }

data StationWeatherRow {
  station: Name,
  hour: Timestamp,
  air_c: AirCelsius?,
  wind_m_s: WindSpeed?,
  wind_from_deg: Bearing?,
  sun_w_m2: Sunshine?,
}

StationWeatherRow is csv.Csv

// A row for a station that's used and in service, in an hour that's being rated.
data StationEntry { line_number: Int, station: Size, hour: Size, reading: Reading }

fn read_station_entries(
  header: [u8],
  piece: Piece,
  stations: Stations,
  hours: Hours,
) -> List<StationEntry> {
  var entries = List<StationEntry>()
  rows.each_record<StationWeatherRow>(concat([header, piece.rows()]), (row, line_number) => {
    // The hour comes first, since it has to be valid even if the station isn't used.
    hour = hours.find(row.hour) else return
    station = stations.find_in_service(row.station) else return
    reading = Reading.of(row.air_c, row.wind_m_s, row.wind_from_deg, row.sun_w_m2)
    entries.push(StationEntry { line_number, station, hour, reading })
  })

  entries
}

fn without_rows(stations: Stations, hours: Hours) -> List<Series> {
  var offsets_by_station = List.filled(stations.by_name.size, Offsets {})
  for ties in stations.ties_by_span {
    for tie in ties { offsets_by_station[tie.station].include(tie.air_offset) }
  }

  offsets_by_station.map(offsets => Series.new(offsets, hours.count))
}

// Returns each station's weather. The rows may be in any order, and the cores take turns at reading
// pieces of the file.
pub fn load(
  file: io.File,
  stations: Stations,
  hours: Hours,
  piece_bytes: Size = 256 * 1024,
) -> List<Series> {
  source = Pieces.new(file.reader(), piece_bytes)
  header = source.header
  source.fold_in_turns(
    without_rows(stations, hours),
    (take piece) => read_station_entries(header, piece, stations, hours),
    (edit weather, entries) => for entry in entries {
      weather[entry.station].add(entry.hour, entry.reading) catch e {
        fail BadRow { line: entry.line_number, message: e.message }
      }
    },
  )
}
