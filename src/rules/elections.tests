import ./family { EventKind }
import ./samples { choose, date, day, event }

test "a change follows its event's date, and lapses if it was made after the deadline" {
  (kind, earliest, too_early) = each(
    (EventKind.hire, "2027-03-26", "2027-03-25"),
    (EventKind.marriage, "2027-03-26", "2027-03-25"),
    (EventKind.birth, "2027-02-24", "2027-02-23"),
    (EventKind.adoption, "2027-02-24", "2027-02-23"),
  )

  saved = Change { ..choose(10, "2027-04-25"), event_id: 7 }
  for (on, lapsed) in [(earliest, false), (too_early, true), ("2027-05-01", false)] {
    events = [event(:hire, "2020-01-01"), Event { ..event(kind, on), id: 7 }]
    expect saved.as_it_stands(events) == Change { ..saved, starts_on: date(on), lapsed }
  }
}

test "a plan that has lapsed isn't expected, even while its event is pending" {
  chosen = choose(10, "2027-04-25", each(Status.pending, :verified))
  expect expects_plan([chosen], :medical, day("2027-05-01"))
  expect not expects_plan([Change { ..chosen, lapsed: true }], :medical, day("2027-05-01"))
}
