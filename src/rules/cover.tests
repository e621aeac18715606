import ./family { EventKind, Status }
import ./samples { add, choose, day, drop, event, member, waive }

const ann = 1
const cy = 2
const kit = 3

// Ann, her husband Cy and their child Kit, all on plan 10 since 2027 began.
fn whole_family(kit_born_on: Str = "2020-06-15") -> Family {
  Family {
    members: [member(ann, :employee), member(cy, :spouse), member(kit, :child, kit_born_on)],
    events: [
      event(:hire, "2026-01-01", ann),
      event(:marriage, "2000-01-01", cy),
      event(:birth, kit_born_on, kit),
    ],
    changes: [choose(10, "2027-01-01"), add(cy, "2027-01-01"), add(kit, "2027-01-01")],
  }
}

fn on(own: Family, date: Str) -> Text {
  found = cover_on(own, :medical, day(date)) else return "none"
  "{found.plan_id} {found.tier.name} {found.member_ids}"
}

test "coverage starts on its day, and only for its kind of plan" {
  expect on(whole_family(), "2026-12-31") == "none"
  expect on(whole_family(), "2027-01-01") == "10 family [1, 2, 3]"
  expect cover_on(whole_family(), :dental, day("2027-01-01")) is none
}

test "a child is dropped on their 26th birthday, and the tier follows" {
  (born_on, last_day, birthday) = each(
    ("2001-06-15", "2027-06-14", "2027-06-15"),
    ("2004-02-29", "2030-02-28", "2030-03-01"),
    ("2002-03-01", "2028-02-29", "2028-03-01"),
  )

  expect on(whole_family(born_on), last_day) == "10 family [1, 2, 3]"
  expect on(whole_family(born_on), birthday) == "10 employee_and_spouse [1, 2]"
}

test "a divorce or a death ends coverage after its day, once it's verified" {
  var own = whole_family()
  own.events.push(event(each(EventKind.divorce, :death), "2027-05-10", cy, :pending))
  expect on(own, "2027-05-11") == "10 family [1, 2, 3]"

  own.events[3].status = :verified
  expect on(own, "2027-05-10") == "10 family [1, 2, 3]"
  expect on(own, "2027-05-11") == "10 employee_and_children [1, 3]"
}

test "nobody is covered between a termination and a new hire" {
  var own = whole_family()
  own.events.extend([event(:termination, "2027-05-10", ann), event(:hire, "2027-09-01", ann)])
  expect on(own, each("2027-05-10", "2027-09-01")) == "10 family [1, 2, 3]"
  expect on(own, each("2027-05-11", "2027-08-31")) == "none"
}

test "a member or a change counts only once its event is verified" {
  var own = whole_family()
  status = each(Status.pending, :rejected)
  own.events[1].status = status
  own.changes.push(choose(11, "2027-02-01", status))
  own.changes.push(drop(kit, "2027-02-01", status))
  expect on(own, "2027-03-01") == "10 employee_and_children [1, 3]"
}

test "a baby who is added in December stays on the plan that was chosen in November" {
  var own = whole_family("2027-12-10")
  own.changes = [choose(10, "2027-01-01"), choose(11, "2028-01-01"), add(kit, "2027-12-10")]
  expect on(own, "2027-12-09") == "10 employee_only [1]"
  expect on(own, "2027-12-10") == "10 employee_and_children [1, 3]"
  expect on(own, "2028-01-01") == "11 employee_and_children [1, 3]"
}

test "the change that was made last wins, even if it starts earlier" {
  var own = whole_family()
  own.changes.extend([choose(11, "2028-01-01"), choose(12, "2028-01-01"), drop(cy, "2028-01-01")])
  expect on(own, "2028-01-01") == "12 employee_and_children [1, 3]"
  own.changes.extend([choose(13, "2027-12-10"), add(cy, "2027-12-10")])
  expect on(own, "2028-01-01") == "13 family [1, 2, 3]"
}

test "waiving drops everyone, and a later plan doesn't bring them back" {
  var own = whole_family()
  own.changes.extend([waive("2028-01-01"), choose(10, "2029-01-01")])
  expect on(own, "2028-01-01") == "none"
  expect on(own, "2029-01-01") == "10 employee_only [1]"
}
