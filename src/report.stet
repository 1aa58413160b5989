// The report that people read.

import printf { replace_control_chars }
import unicode
import zone { Zone }
import ./deliveries { Checked, Label }
import ./fleet { Fleet, Logbook }
import ./geo { Point }
import ./logbook { Entry, Page }
import ./records { Time }
import ./whereabouts { Call }

// `files` holds the names of the input files.
pub fn write(fleet: Fleet, files: [Text], has_plan: Bool) -> Text {
  var sections = fleet.logbooks.map(book => logbook_section(book, fleet))
  if has_plan { sections.insert(0, deliveries_section(fleet)) }

  (sections + [places_section(fleet), discards_section(fleet, files)]).join("\n")
}

fn heading(title: Str) -> Text { "== {replace_control_chars(title)} ==\n" }

fn deliveries_section(fleet: Fleet) -> Text {
  rows = fleet.deliveries.map(checked => delivery_row(checked, fleet.zone))
  counts = Label.all.map(
    label => "{fleet.deliveries.count(it => it.outcome.counted_as() == label)} {label.words}"
  )

  heading("Deliveries: {rows.size}") + table_of(rows) + "  In all: {counts.join(", ")}\n"
}

fn delivery_row(checked: Checked, local: Zone) -> List<Text> {
  (delivery, outcome) = (checked.line.delivery, checked.outcome)
  off_by = if outcome.seconds_off() > 0 { " by {duration(outcome.seconds_off())}" } else { "" }
  [
    delivery.van,
    delivery.address,
    local.format("%F %T", Moment.from_seconds(delivery.window.start)),
    "{outcome.label().words}{off_by}",
    outcome.call().map(call => call_times(call, local)) else "",
  ]
}

fn call_times(call: Call, local: Zone) -> Text {
  times = "{clock(call.span.start, local)}-{clock(call.span.end, local)}"
  if call.evidence.is_doubtful { "{times} ({call.evidence.name})" } else { times }
}

fn logbook_section(book: Logbook, fleet: Fleet) -> Text {
  var text = heading("Logbook of {book.van}")
  for at, page in book.pages {
    text.add("\n{fleet.zone.format("%a %F %Z", Moment.from_seconds(page.day.span.start))}\n")
    text.add(table_of(page.entries.map(entry => entry_row(entry, page, fleet))))
    text.add("  Day: {totals_line(book.pages[at..at + 1], book.has_ignition)}\n")
  }

  text + "\nIn all: {totals_line(book.pages, book.has_ignition)}\n"
}

fn entry_row(entry: Entry, page: Page, fleet: Fleet) -> List<Text> {
  details: Text = match entry.activity {
    :trip(_, metres) => kilometres(metres)
    :stop(at, idling) => where_is(at, fleet) + remarks(entry.is_guessed, idling)
    :gap(some(moved)) if entry.is_counted => "resumed {kilometres(moved)} away (counted)"
    :gap(some(moved)) if moved >= 100 => "resumed {kilometres(moved)} away"
    :gap(_) => ""
  }

  start = clock(entry.span.start, fleet.zone)
  end = if entry.span.end == page.day.span.end {
    "24:00:00"
  } else {
    clock(entry.span.end, fleet.zone)
  }

  ["{start}-{end}", entry.activity.kind(), duration(entry.span.seconds()).pad_start(8), details]
}

fn where_is(stop: Point, fleet: Fleet) -> Text { fleet.places.name_of(stop) else coordinates(stop) }

fn remarks(is_guessed: Bool, idling: Int) -> Text {
  match (is_guessed, idling) {
    (false, 0) => ""
    (false, _) => " (idling {duration(idling)})"
    (true, 0) => " (guessed)"
    (true, _) => " (guessed, idling {duration(idling)})"
  }
}

fn totals_line(pages: [Page], has_ignition: Bool) -> Text {
  totals = logbook.totals(pages)
  idling = if has_ignition { duration(totals.idling) } else { "unknown" }
  unseen = if totals.counted_gap_metres > 0 {
    " ({kilometres(totals.counted_gap_metres)} unseen)"
  } else {
    ""
  }

  "{totals.trips.with_noun("trip", "trips")}, {kilometres(totals.metres)}{unseen}, "
    + "driving {duration(totals.driving)}, stopped {duration(totals.stopped)} "
    + "(idling {idling}), gaps {duration(totals.gaps)}"
}

fn places_section(fleet: Fleet) -> Text {
  rows: List<List<Text>> = fleet.places.recurring.map(place => [
    place.name,
    coordinates(place.centre),
    place.visits.with_noun("visit", "visits"),
    place.vans.with_noun("van", "vans"),
    "stopped {duration(place.seconds)}",
  ])

  heading("Recurring places: {rows.size}") + table_of(rows)
}

fn discards_section(fleet: Fleet, files: [Text]) -> Text {
  rows = fleet.discards.map(discard => {
    time = discard.time.map(time => fleet.zone.format("%F %T", Moment.from_seconds(time)))
    line = "{files[discard.source.file]}:{discard.source.line}"
    row: List<Text> = [line, discard.van, time else "", discard.reason.message]
    row
  })

  heading("Discarded: {rows.size}") + table_of(rows)
}

fn table_of(rows: [List<Text>]) -> Text {
  unicode.format_table(rows, []).lines().map(line => "  {line}\n").join("")
}

fn clock(time: Time, local: Zone) -> Text { local.format("%T", Moment.from_seconds(time)) }

fn duration(seconds: Int) -> Text {
  "{seconds / 3600}:{(seconds / 60 % 60).zero_pad(2)}:{(seconds % 60).zero_pad(2)}"
}

fn kilometres(metres: Int) -> Text { "{(F64(metres) / 1000.0).to_fixed(2)} km" }

fn coordinates(point: Point) -> Text {
  "{point.latitude().to_fixed(5)}, {point.longitude().to_fixed(5)}"
}
