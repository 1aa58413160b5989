// Reads the trackers' files. A line that can't be used is set aside, and the rest are still read.

import zone { Zone }
import ./geo { Point }
import ./records { Discard, IgnitionEvent, Reading, Reason, RecordTime, Source, Time, Track }
import ./sheet { FileError, Sheet }

pub data Input { tracks: Map<Text, Track> = Map(), discards: List<Discard> = [] }

// The position on this line is among a van's readings, or there's a reason why it isn't.
spec fn Input.accounts_for(self, source: Source) -> Bool {
  @discards.any(it => it.source == source and it.reason != :bad_ignition)
    or any _, track in @tracks { track.readings.any(it => it.source == source) }
}

type Columns { van: Int, time: Int, latitude: Int?, longitude: Int?, ignition: Int? }

fn find_columns(rows: Sheet) -> Columns {
  columns = Columns {
    van: rows.required_column(["van", "vehicle"]),
    time: rows.required_column(["time", "timestamp"]),
    latitude: rows.column(sheet.latitude_names),
    longitude: rows.column(sheet.longitude_names),
    ignition: rows.column(["ignition"]),
  }

  match (columns.latitude, columns.longitude, columns.ignition) {
    (some(_), some(_), _) | (none, none, some(_)) => columns
    (none, none, none) => fail FileError { message: "there's no lat, lon or ignition column" }
    else => fail FileError { message: "the lat and lon columns have to come together" }
  }
}

pub unique type FileReader { rows: Sheet, columns: Columns? = none, source: Source, zone: Zone }

// `local` is the zone of any time that has no offset.
pub fn FileReader.new(file: Size, take local: Zone) -> FileReader {
  FileReader { rows: Sheet.new(), source: Source { file, line: 0 }, zone: local }
}

pub fn FileReader.add_line(edit self, line: [u8], edit input: Input) {
  claim every earlier: Source {
    if (old input).accounts_for(earlier) { input.accounts_for(earlier) }
  }

  // Each line gets its own number, and each row of the right width is handed on with it.
  claim @source.line == old @source.line + 1
  claim after Sheet.add_line(_, _) returned :row { Input.add_row called }
  claim before Input.add_row(_, _, source, _) { source.line == old @source.line + 1 }

  @source.line += 1
  match @rows.add_line(line) {
    :blank => {}
    :headings => @columns = find_columns(@rows)
    :row => {
      columns = @columns else panic("the headings come first")
      input.add_row(columns.row_of(@rows), @source, @zone)
    }
    :malformed => input.discards.push(Discard { source: @source, reason: :malformed_row })
    :wrong_width => input.discards.push(Discard { source: @source, reason: :wrong_width })
  }
}

pub fn FileReader.finish(self) { @rows.require_headings() }

// A row's cells. One is empty if the file has no such column.
type Row { van: Str, time: Str, latitude: Str, longitude: Str, ignition: Str }

fn Columns.row_of(self, rows: Sheet) -> Row {
  Row {
    van: rows.cell(@van),
    time: rows.cell(@time),
    latitude: rows.cell(@latitude),
    longitude: rows.cell(@longitude),
    ignition: rows.cell(@ignition),
  }
}

// A row's position and its ignition state are judged apart, since either is of use alone.
fn Input.add_row(edit self, row: Row, source: Source, local: Zone) {
  claim if row.latitude != "" or row.longitude != "" { @accounts_for(source) }
  claim every line: Source {
    if (old self).accounts_for(line) { @accounts_for(line) }
  }

  van = row.van
  if van.is_empty() { return @discards.push(Discard { source, reason: :no_van }) }

  (time, microsecond) = parse_time(row.time, local) catch reason {
    return @discards.push(Discard { source, van, reason })
  }

  (latitude, longitude, ignition) = (row.latitude, row.longitude, row.ignition)
  has_position = not (latitude.is_empty() and longitude.is_empty())
  if not has_position and ignition.is_empty() {
    return @discards.push(Discard { source, van, time, reason: :empty_row })
  }

  edit track = @tracks.get_or_insert_by(van, () => Track {})
  if has_position {
    track.readings.push(Reading {
      time,
      point: parse_point(latitude, longitude),
      source,
    }) catch reason {
      @discards.push(Discard { source, van, time, reason })
    }
  }

  if not ignition.is_empty() {
    track.events.push(IgnitionEvent {
      time,
      microsecond,
      is_on: parse_ignition(ignition),
    }) catch reason {
      @discards.push(Discard { source, van, time, reason })
    }
  }
}

// Returns the whole second, and the microseconds past it.
pub fn parse_time(text: Str, local: Zone) -> (Time, Int) {
  // A date alone would be read as midnight.
  if text.size <= "2027-01-06".size { fail Reason.bad_time }

  parsed = zone.parse_iso8601(text) else fail Reason.bad_time
  :unique(moment) = parsed.moment_in(local) else fail Reason.unclear_time
  second = RecordTime.of(moment.micros().floor_div(1_000_000)) else fail Reason.bad_time
  (second, moment.micros().floor_mod(1_000_000))
}

pub fn parse_point(latitude: Str, longitude: Str) -> Point {
  north = latitude.to_float() else fail Reason.bad_position
  east = longitude.to_float() else fail Reason.bad_position
  if north == 0.0 and east == 0.0 { fail Reason.no_fix }

  Point.from_degrees(north, east) else fail Reason.bad_position
}

fn parse_ignition(text: Str) -> Bool {
  match text.lower_ascii() {
    "on" | "1" | "true" => true
    "off" | "0" | "false" => false
    else => fail Reason.bad_ignition
  }
}
