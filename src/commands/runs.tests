// Runs the command on a tracker's rows, and compares all that it prints.

import server/scenarios { CommandResult, run_command }
import ../main { with_files }
import ./rows { headings }

pub fn expect_output(rows: Str, expected: Str, known: Str, options: Str = "") {
  files: [(Str, [u8])] = [("vans.csv", headings + rows), ("addresses.csv", known)]
  with_files(files, () => {
    expect run_command("vans.csv --addresses addresses.csv{options}")
      == CommandResult { stdout: expected }
  })
}

pub fn one_day(entries: Str, totals: Str, discarded: [Str] = []) -> Text {
  "== Logbook of Van 1 ==\n\nTue 2026-12-01 UTC\n  00:00:00-08:00:00  gap    8:00:00\n"
    + (entries.lines() + ["Day: {totals}"]).map(line => "  {line}\n").join("")
    + "\nIn all: {totals}\n\n== Recurring places: 0 ==\n\n== Discarded: {discarded.size} ==\n"
    + discarded.map(line => "  {line}\n").join("")
}

pub const check_plan = "vans.csv --addresses addresses.csv --plan plan.csv"
pub const delivery_headings = "line,van,address,from,to,result,evidence,start,end,seconds_off\n"

pub fn with_plan(rows: Str, known: Str, plan_text: Str, scene: fn()) {
  files: [(Str, [u8])] = [
    ("vans.csv", headings + rows),
    ("addresses.csv", known),
    ("plan.csv", plan_text),
  ]
  with_files(files, scene)
}

// Each delivery is Van 1's, and is written as its address and two times on 1 December.
pub fn plan_of(deliveries: [Str]) -> Text {
  "van,address,from,to\n"
    + deliveries
      .map(line => {
        words = line.words().list()
        "Van 1,{words[0]},2026-12-01T{words[1]}Z,2026-12-01T{words[2]}Z\n"
      })
      .join("")
}

// In `expected`, <08:00:00> is short for that time on 1 December.
pub fn expect_deliveries(
  rows: Str,
  known: Str,
  deliveries: [Str],
  expected: Str,
  stderr: Str = "",
) {
  stdout = delivery_headings + expected.replace("<", "2026-12-01T").replace(">", "+00:00") + "\n"
  with_plan(rows, known, plan_of(deliveries), () => {
    expect run_command("{check_plan} --csv deliveries") == CommandResult { stdout, stderr }
  })
}

// The report begins with `results`, which are the rows and the totals of its deliveries.
pub fn expect_report(rows: Str, known: Str, deliveries: [Str], results: Str, day: Str) {
  checked = results.lines().map(line => "  {line}\n").join("")
  with_plan(rows, known, plan_of(deliveries), () => {
    expect run_command(check_plan)
      == CommandResult { stdout: "== Deliveries: {deliveries.size} ==\n{checked}\n{day}" }
  })
}
