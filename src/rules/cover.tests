import ./family { EventKind, Status }
import ./samples { add, choose, day, drop, event, member, waive }

const ann = 1
const cy = 2
const kit = 3

// Ann, her husband Cy and their child Kit, all on plan 10 since 2027 began.
fn whole_family(kit_born_on: Str = "2020-06-15") -> Family {
  Family {
    members: [member(ann, :employee), member(cy, :spouse), member(kit, :child, kit_born_on)],
    events: [
      event(:hire, "2026-01-01", ann),
      event(:marriage, "2000-01-01", cy),
      event(:birth, kit_born_on, kit),
    ],
    changes: [choose(10, "2027-01-01"), add(cy, "2027-01-01"), add(kit, "2027-01-01")],
  }
}

fn on(own: Family, date: Str, others: [Family] = []) -> Text {
  found = Household { own, others }.cover_on(:medical, day(date)) else return "none"
  "{found.plan_id} {found.tier.name} {found.member_ids}"
}

test "coverage starts on its day, and only for its kind of plan" {
  expect on(whole_family(), "2026-12-31") == "none"
  expect on(whole_family(), "2027-01-01") == "10 family [1, 2, 3]"
  expect Household { own: whole_family() }.cover_on(:dental, day("2027-01-01")) is none
}

test "a child is dropped on their 26th birthday, and the tier follows" {
  (born_on, last_day, birthday) = each(
    ("2001-06-15", "2027-06-14", "2027-06-15"),
    ("2004-02-29", "2030-02-28", "2030-03-01"),
    ("2002-03-01", "2028-02-29", "2028-03-01"),
  )

  expect on(whole_family(born_on), last_day) == "10 family [1, 2, 3]"
  expect on(whole_family(born_on), birthday) == "10 employee_and_spouse [1, 2]"
}

test "a divorce or a death ends coverage after its day, once it's verified" {
  var own = whole_family()
  own.events.push(event(each(EventKind.divorce, :death), "2027-05-10", cy, :pending))
  expect on(own, "2027-05-11") == "10 family [1, 2, 3]"

  own.events[3].status = :verified
  expect on(own, "2027-05-10") == "10 family [1, 2, 3]"
  expect on(own, "2027-05-11") == "10 employee_and_children [1, 3]"
}

test "nobody is covered between a termination and a new hire" {
  var own = whole_family()
  own.events.extend([event(:termination, "2027-05-10", ann), event(:hire, "2027-09-01", ann)])
  expect on(own, each("2027-05-10", "2027-09-01")) == "10 family [1, 2, 3]"
  expect on(own, each("2027-05-11", "2027-08-31")) == "none"
}

test "a member or a change counts only once its event is verified" {
  var own = whole_family()
  status = each(Status.pending, :rejected)
  own.events[1].status = status
  own.changes.push(choose(11, "2027-02-01", status))
  own.changes.push(drop(kit, "2027-02-01", status))
  expect on(own, "2027-03-01") == "10 employee_and_children [1, 3]"
}

test "a change that has lapsed counts for nothing" {
  var own = whole_family()
  own.changes.push(drop(cy, "2027-01-01"))
  from = "2027-02-01"
  late = each(choose(11, from), waive(from), add(cy, from), drop(kit, from))
  own.changes.push(elections.Change { ..late, lapsed: true })
  expect on(own, "2027-03-01") == "10 employee_and_children [1, 3]"
}

test "a baby who is added in December stays on the plan that was chosen in November" {
  var own = whole_family("2027-12-10")
  own.changes = [choose(10, "2027-01-01"), choose(11, "2028-01-01"), add(kit, "2027-12-10")]
  expect on(own, "2027-12-09") == "10 employee_only [1]"
  expect on(own, "2027-12-10") == "10 employee_and_children [1, 3]"
  expect on(own, "2028-01-01") == "11 employee_and_children [1, 3]"
}

test "the change that counts last wins, even if it starts earlier" {
  var own = whole_family()
  own.changes.extend([choose(11, "2028-01-01"), choose(12, "2028-01-01"), drop(cy, "2028-01-01")])
  expect on(own, "2028-01-01") == "12 employee_and_children [1, 3]"
  own.changes.extend([choose(13, "2027-12-10"), add(cy, "2027-12-10")])
  expect on(own, "2028-01-01") == "13 family [1, 2, 3]"
}

test "waiving drops everyone, and a later plan doesn't bring them back" {
  var own = whole_family()
  own.changes.extend([waive("2028-01-01"), choose(10, "2029-01-01")])
  expect on(own, "2028-01-01") == "none"
  expect on(own, "2029-01-01") == "10 employee_only [1]"
}

test "a change to one kind of plan leaves the others alone" {
  var own = whole_family()
  change = each(waive("2028-01-01"), drop(cy, "2028-01-01"), choose(20, "2028-01-01"))
  own.changes.push(elections.Change { ..change, kind: :dental })
  expect on(own, "2028-01-01") == "10 family [1, 2, 3]"
}

// Cy works here too. His family lists the same three people, as members 4, 5 and 6.
fn cys_family(from: Str) -> Family {
  Family {
    members: [
      Member { ..member(cy, :employee), id: 4 },
      Member { ..member(ann, :spouse), id: 5 },
      Member { ..member(kit, :child, "2020-06-15"), id: 6 },
    ],
    events: [
      event(:hire, "2026-01-01", 4),
      event(:marriage, "2000-01-01", 5),
      event(:birth, "2020-06-15", 6),
    ],
    changes: [choose(11, from), add(5, from), add(6, from)],
  }
}

test "when two employees enroll the same people, each person is on one plan" {
  var anns = whole_family()
  cys = cys_family("2027-06-01")
  expect on(anns, "2027-05-31", [cys]) == "10 family [1, 2, 3]"
  expect on(anns, "2027-06-01", [cys]) == "10 employee_and_children [1, 3]"
  expect on(cys, "2027-06-01", [anns]) == "11 employee_only [4]"

  // His plan takes over when hers ends.
  anns.events.push(event(:termination, "2027-08-31", ann))
  expect on(cys, "2027-08-31", [anns]) == "11 employee_only [4]"
  expect on(cys, "2027-09-01", [anns]) == "11 family [4, 5, 6]"
}
