import ./samples { date, event }

const november = [
  Window {
    id: 1,
    opens_on: date("2027-11-01"),
    closes_on: date("2027-11-15"),
    coverage_starts_on: date("2028-01-01"),
  },
]

test "a window permits any change from its first day through its last" {
  action = each(Action.all)
  permit = by_window(november, action, date(each("2027-11-01", "2027-11-15")))
  expect permit.starts_on == date("2028-01-01")
  expect by_window(november, action, date(each("2027-10-31", "2027-11-16"))) fails :no_open_window
  expect by_window([], action, date("2027-11-01")) fails :no_open_window
}

test "there are 30 days after an event, and 60 after a birth or an adoption" {
  (kind, last_day, too_late) = each(
    (EventKind.marriage, "2027-03-31", "2027-04-01"),
    (EventKind.hire, "2027-03-31", "2027-04-01"),
    (EventKind.birth, "2027-04-30", "2027-05-01"),
    (EventKind.adoption, "2027-04-30", "2027-05-01"),
  )

  happened = event(kind, "2027-03-01")
  expect by_event(happened, :add_member, date("2027-03-01")).starts_on == date("2027-03-01")
  expect by_event(happened, :add_member, date(last_day)).starts_on == date("2027-03-01")
  expect by_event(happened, :add_member, date(too_late)) fails :not_timely
}

test "only a hire permits a change ahead of time" {
  today = date("2027-02-28")
  expect by_event(event(:hire, "2027-03-01"), :choose_plan, today).starts_on == date("2027-03-01")
  expect by_event(event(:marriage, "2027-03-01"), :choose_plan, today) fails :not_timely
}

test "a pending event permits a change, and a rejected one doesn't" {
  today = date("2027-03-01")
  _ = by_event(event(:birth, "2027-03-01", status: :pending), :add_member, today)
  expect by_event(
    event(:birth, "2027-03-01", status: :rejected),
    :add_member,
    today,
  ) fails :event_rejected
}

fn events_permitting(action: Action) -> Text {
  EventKind.all.filter(kind => permits(kind, action)).map(kind => kind.name).join(" ")
}

test "each kind of change needs an event that explains it" {
  expect events_permitting(:choose_plan) == "hire marriage birth adoption lost_other_coverage"
  expect events_permitting(:add_member)
    == "hire marriage birth adoption divorce lost_other_coverage"
  expect events_permitting(:drop_member) == "hire divorce gained_other_coverage"
  expect events_permitting(:waive) == "hire gained_other_coverage"
  expect by_event(event(:birth, "2027-03-01"), :waive, date("2027-03-01")) fails :not_permitted
}
