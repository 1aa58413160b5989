import ./helpers { off, on, span }

test "events may repeat and come in any order, and the last holds until the last reading" {
  events = [off(300), on(100), on(200), off(350), on(500)]
  expect follow(events, last_reading: 600) == Ignition {
    running: [span(100, 300), span(500, 600)],
    spells: [Spell { span: span(300, 500), said_off: 350, next_off: 600 }],
  }

  expect follow([], last_reading: 600) == Ignition {}
}

test "the ignition is off from each `off` to the next `on`, or for good" {
  events = [off(300), on(100), off(350), on(500), off(600), on(600), off(700)]
  expect times_off(events) == [span(300, 500), span(700, end_of_time)]
}
