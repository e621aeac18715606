import ./samples { day, event }

// This tries every history of four days, in which a day may have the same news twice.
test "a same-day hire and termination carry a job on, or else make a job of one day" {
  var events = List<Event>(), expected = List<Bool>(), has_job = false
  for date in 10..14 {
    (hires, terminations) = each((0, 0), (1, 0), (0, 1), (1, 1), (2, 1), (1, 2))
    events.grow_by(hires, event(:hire, "2027-06-{date}"))
    events.grow_by(terminations, event(:termination, "2027-06-{date}"))
    expected.push(has_job or hires > 0)
    if (hires > 0) != (terminations > 0) { has_job = hires > 0 }
  }

  expected.push(has_job)
  for own in [Family { events }, Family { events: events.reversed() }] {
    expect List.filled_by(5, offset => own.has(1, day("2027-06-10") + offset)) == expected
  }
}
