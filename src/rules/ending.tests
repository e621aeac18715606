import ./family { Status }
import ./samples { add, choose, day, drop, event, member, waive }

const ann = member(1, :employee)
const cy = member(2, :spouse)
const kit = member(3, :child, "2020-06-15")
const lee = member(4, :child, "2001-07-01")  // who turns 26 on July 1

// Ann's family, with these events too. Their ids count from 1.
fn family_with(later: [Event]) -> Family {
  var own = Family { members: [ann, cy, kit, lee], events: [event(:hire, "2026-01-01", ann.id)] }
  for child in [kit, lee] { own.events.push(event(:birth, "{child.born_on}", child.id)) }
  own.events.push(event(:marriage, "2000-01-01", cy.id))
  for at, added in later { own.events.push(Event { ..added, id: at + 1 }) }

  own
}

// Why their stay on plan 10 runs through June 30.
fn why(own: Family, who: Member) -> Text {
  stay = Stay { first: day("2027-01-01"), end: day("2027-07-01"), plan_id: 10 }
  match cause_of(own, leavings_of(own), who, :medical, stay) {
    :event(found) => "{found.kind.name} {found.id}"
    :change(found) => "{found.action.name} {found.id}"
    :age_limit => "age_limit"
    :other => "other"
  }
}

test "of the causes that end a period together, the first in the ticket's order is given" {
  // They're reported in the opposite order, and each may be pending or rejected instead.
  reports = [
    (EventKind.termination, ann),
    (EventKind.death, ann),
    (EventKind.divorce, cy),
    (EventKind.death, cy),
    (EventKind.death, lee),
  ]
  var events = List<Event>(), verified = List<Text>()
  for at, (kind, who) in reports {
    status = each(Status.all)
    events.push(event(kind, "2027-06-30", who.id, status))
    if status is :verified { verified.push("{kind.name} {at + 1}") }
  }

  orders: List<(Member, List<Text>)> = [
    (ann, ["death 2", "termination 1", "other"]),
    (cy, ["death 4", "divorce 3", "death 2", "termination 1", "other"]),
    (kit, ["death 2", "termination 1", "other"]),
    (lee, ["death 5", "age_limit"]),
  ]

  for (who, order) in orders {
    expected = order.first_where(cause => verified.has(cause)) else order[order.size - 1]
    expect why(family_with(events), who) == expected
  }
}

test "of two events that tie, the one with the lower id is given, however they're listed" {
  (kind, who) = each(
    (EventKind.termination, ann),
    (EventKind.death, ann),
    (EventKind.divorce, cy),
    (EventKind.death, cy),
  )
  var own = family_with([event(kind, "2027-06-30", who.id), event(kind, "2027-06-30", who.id)])
  if each(false, true) { own.events.reverse() }
  expect why(own, cy) == "{kind.name} 1"
}

test "an event on another day isn't the cause" {
  (kind, who) = each(
    (EventKind.termination, ann),
    (EventKind.death, ann),
    (EventKind.divorce, cy),
    (EventKind.death, cy),
  )
  expect why(family_with([event(kind, each("2027-06-29", "2027-07-01"), who.id)]), cy) == "other"
}

test "a termination is the cause only if the job doesn't go on" {
  (rehired_on, status, expected) = each(
    ("2027-06-30", Status.verified, "other"),
    ("2027-07-01", :verified, "other"),
    ("2027-07-02", :verified, "termination 1"),
    ("2027-06-30", :pending, "termination 1"),
  )

  own = family_with([event(:termination, "2027-06-30"), event(:hire, rehired_on, ann.id, status)])
  expect why(own, each(ann, cy)) == expected
}

test "a termination ends a job of one day, though a hire shares its day" {
  var own = family_with([event(:termination, "2027-06-30")])
  own.events[0] = event(:hire, "2027-06-30")
  expect why(own, ann) == "termination 1"
}

test "a death is the cause even if it names the same person's earlier marriage" {
  var own = family_with([event(:death, "2027-06-30", 5)])
  own.members.push(Member { ..cy, id: 5 })
  expect why(own, cy) == "death 1" and why(own, ann) == "other"
}

const july: Str = "2027-07-01"

// Everyone has been on plan 10 since January, and then come these. Their ids count from 1.
fn after_changes(later: [Change], events: [Event] = []) -> Family {
  var own = family_with(events)
  own.changes.push(choose(10, "2027-01-01"))
  for who in [cy, kit, lee] { own.changes.push(add(who.id, "2027-01-01")) }
  for at, change in later { own.changes.push(Change { ..change, id: at + 1 }) }

  own
}

test "a waiver or a drop that stands is the cause, and otherwise the last choice of plan" {
  (gold, silver, same) = (choose(11, july), choose(12, july), choose(10, july))
  (waived, dropped, added) = (waive(july), drop(cy.id, july), add(cy.id, july))
  cases: List<(List<Change>, Text, Text)> = [
    ([gold, silver], "choose_plan 2", "choose_plan 2"),
    ([gold, added], "choose_plan 1", "choose_plan 1"),
    ([gold, same], "other", "other"),
    ([gold, waived], "waive 2", "waive 2"),
    ([dropped, gold], "choose_plan 2", "drop_member 1"),
    ([gold, dropped, added], "choose_plan 1", "choose_plan 1"),
    ([dropped, added, dropped], "other", "drop_member 3"),
    ([dropped, waived], "waive 2", "waive 2"),
    ([waived, dropped], "waive 1", "drop_member 2"),
    ([waived, same], "other", "waive 1"),
    ([waived, gold, added], "choose_plan 2", "choose_plan 2"),
    ([waived, dropped, added], "waive 1", "waive 1"),
    ([drop(kit.id, july)], "other", "other"),

    // A change that counts later overrides one even if it starts earlier.
    ([dropped, gold, add(cy.id, "2027-06-01")], "choose_plan 2", "choose_plan 2"),
    ([waived, choose(10, "2027-06-01")], "other", "waive 1"),
    ([gold, choose(12, "2027-07-02")], "choose_plan 1", "choose_plan 1"),
  ]

  (changes, anns, cys) = cases[each(0..cases.size)]
  expect why(after_changes(changes), ann) == anns and why(after_changes(changes), cy) == cys
}

test "a change that doesn't count, or is for another kind, is no cause and undoes none" {
  made = each(choose(12, july), waive(july), drop(cy.id, july), add(cy.id, july))
  idle = each(
    Change { ..made, status: :pending },
    Change { ..made, status: :rejected },
    Change { ..made, lapsed: true },
    Change { ..made, kind: :dental },
  )

  own = after_changes([drop(cy.id, july), choose(11, july), idle])
  expect why(own, ann) == "choose_plan 2" and why(own, cy) == "drop_member 1"
}

test "a change is the cause only if no event or age limit is" {
  termination = event(:termination, "2027-06-30")
  expect why(after_changes([waive(july)]), lee) == "age_limit"
  expect why(after_changes([waive(july)], [termination]), each(ann, cy)) == "termination 1"

  rehired = after_changes([choose(11, july)], [termination, event(:hire, july)])
  expect why(rehired, each(ann, cy)) == "choose_plan 1"
}
