// The results as CSV, for a spreadsheet or another program.

import csv
import ./deliveries { Outcome }
import ./fleet { Fleet, Logbook }
import ./geo { Point }
import ./logbook { Entry, Page }
import ./records { Time }

pub type Table = logbook | places | discarded | deliveries

// `files` holds the names of the input files.
pub fn write(wanted: Table, fleet: Fleet, files: [Text]) -> Text {
  // Names come from the input, so a spreadsheet mustn't be able to run one as a formula.
  var out = csv.Writer.for_people(',', line_ending: :lf)
  match wanted {
    :logbook => write_logbooks(fleet, edit out)
    :places => write_places(fleet, edit out)
    :discarded => write_discards(fleet, files, edit out)
    :deliveries => write_deliveries(fleet, edit out)
  }

  out.take_text()
}

fn write_headings(names: Str, edit out: csv.Writer) {
  for name in names.split(',') { out.write_cell(name) }
  out.end_row()
}

fn write_logbooks(fleet: Fleet, edit out: csv.Writer) {
  write_headings(
    "van,date,kind,start,end,seconds,metres,idling_seconds,unseen_metres,place,lat,lon,guessed",
    edit out,
  )
  for book in fleet.logbooks {
    for page in book.pages {
      for entry in page.entries { out.write_row(entry_row(entry, page, book, fleet)) }
    }
  }
}

// A stop's place is where it is, and a trip's is where it leads.
fn entry_row(entry: Entry, page: Page, book: Logbook, fleet: Fleet) -> List<Text> {
  common: List<Text> = [
    book.van,
    "{page.day.date}",
    entry.activity.kind(),
    timestamp(entry.span.start, fleet),
    timestamp(entry.span.end, fleet),
    "{entry.span.seconds()}",
  ]

  match entry.activity {
    :trip(to, metres) => common + ["{metres}", "", ""] + place_cells(to, entry.is_guessed, fleet)
    :stop(at, idling) => {
      common
        + ["0", if book.has_ignition { "{idling}" } else { "" }, ""]
        + place_cells(at, entry.is_guessed, fleet)
    }
    :gap(moved) => {
      // The column `unseen_metres` has any gap's line, whether or not it's counted.
      line = moved.map(metres => "{metres}") else ""
      common + ["{entry.counted_metres()}", "", line, "", "", "", ""]
    }
  }
}

fn place_cells(point: Point, is_guessed: Bool, fleet: Fleet) -> List<Text> {
  [
    fleet.places.name_of(point) else "",
    point.latitude().to_fixed(5),
    point.longitude().to_fixed(5),
    "{is_guessed}",
  ]
}

fn write_places(fleet: Fleet, edit out: csv.Writer) {
  write_headings("name,lat,lon,known,visits,vans,seconds", edit out)
  for place in fleet.places.recurring {
    out.write_row([
      place.name,
      place.centre.latitude().to_fixed(5),
      place.centre.longitude().to_fixed(5),
      "{place.is_known}",
      "{place.visits}",
      "{place.vans}",
      "{place.seconds}",
    ])
  }
}

fn write_discards(fleet: Fleet, files: [Text], edit out: csv.Writer) {
  write_headings("file,line,van,time,reason,explanation", edit out)
  for discard in fleet.discards {
    out.write_row([
      files[discard.source.file],
      "{discard.source.line}",
      discard.van,
      discard.time.map(time => timestamp(time, fleet)) else "",
      discard.reason.name,
      discard.reason.message,
    ])
  }
}

fn write_deliveries(fleet: Fleet, edit out: csv.Writer) {
  write_headings("line,van,address,from,to,result,evidence,start,end,seconds_off", edit out)
  for checked in fleet.deliveries {
    delivery = checked.line.delivery
    common: List<Text> = [
      "{checked.line.number}",
      delivery.van,
      delivery.address,
      timestamp(delivery.window.start, fleet),
      timestamp(delivery.window.end, fleet),
      checked.outcome.label().words,
    ]

    out.write_row(common + call_cells(checked.outcome, fleet))
  }
}

fn call_cells(outcome: Outcome, fleet: Fleet) -> List<Text> {
  call = outcome.call() else return ["", "", "", ""]
  [
    call.evidence.name,
    timestamp(call.span.start, fleet),
    timestamp(call.span.end, fleet),
    "{outcome.seconds_off()}",
  ]
}

fn timestamp(time: Time, fleet: Fleet) -> Text {
  fleet.zone.format("%FT%T%:z", Moment.from_seconds(time))
}
