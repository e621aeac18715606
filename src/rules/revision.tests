import ./chronology
import ./elections { Change }
import ./samples { date, event, member, waive }

const today = date("2027-06-01")

// These are positions in the family's events.
const hire = 0
const marriage = 1
const divorce = 2

fn divorced() -> Family {
  Family {
    members: [member(1, :employee), member(2, :spouse)],
    events: [
      event(:hire, "2010-01-01", 1),
      event(:marriage, "2020-01-01", 2),
      event(:divorce, "2027-03-01", 2),
    ],
  }
}

fn moving(before: Family, at: Int, to: Str) -> Revision {
  var after = copy before
  after.events[at].occurred_on = date(to)
  Revision { before, after }
}

type Fault = in_the_future | wrong_birth_date | not_joined

// This asks in the order that `corrections.judge` claims to.
fn first_fault(all: [Revision]) -> Fault? {
  match date_fault(all, today) {
    some(:in_the_future) => :in_the_future
    some(:wrong_birth_date) => :wrong_birth_date
    none => if chronology.puts_leaving_before_joining(all) { :not_joined } else { none }
  }
}

fn fault_of(before: Family, at: Int, to: Str) -> Fault? { first_fault([moving(before, at, to)]) }

test "a date may move as far as today, a birth, a joining or a leaving, and no further" {
  (at, furthest, too_far, fault) = each(
    (divorce, "2027-06-01", "2027-06-02", Fault.in_the_future),
    (hire, "1980-01-01", "1979-12-31", Fault.wrong_birth_date),
    (divorce, "2020-01-01", "2019-12-31", Fault.not_joined),
    (marriage, "2027-03-01", "2027-03-02", Fault.not_joined),
  )

  expect fault_of(divorced(), at, furthest) is none
  expect fault_of(divorced(), at, too_far) == fault
}

test "a hire may move into the future" { expect fault_of(divorced(), hire, "2199-12-31") is none }

test "the first fault is given, whichever family has it" {
  all = [moving(divorced(), divorce, "2019-12-31"), moving(divorced(), hire, "1979-12-31")]
  expect first_fault(all) == :wrong_birth_date
  expect fault_of(divorced(), marriage, "2027-06-02") == :in_the_future
}

test "a rejected leaving is ignored, unless it's the one that moves" {
  var own = divorced()
  own.events[divorce].status = :rejected
  expect fault_of(own, marriage, "2027-03-02") is none
  expect fault_of(own, divorce, "2019-12-31") == :not_joined
}

test "a rejected joining is no joining, but can't come before a birth either" {
  var own = divorced()
  own.events[marriage].status = :rejected
  expect fault_of(own, marriage, "2027-03-02") is none
  expect fault_of(own, divorce, "2027-03-02") == :not_joined
  expect fault_of(own, marriage, "1979-12-31") == :wrong_birth_date
}

// Otherwise neither of two such faults could be mended.
test "a fault that's already on record stops only a correction that moves it" {
  var own = divorced()
  own.events.extend([event(:hire, "1927-01-01"), event(:hire, "1928-01-01")])
  expect fault_of(own, 3, "2027-01-01") is none
  expect fault_of(own, 3, "1929-01-01") == :wrong_birth_date
}

test "only the changes that a correction itself makes lapse, or restores, are listed" {
  var one = Revision { before: Family {}, after: Family {} }
  for id, (was, is_now) in [(false, false), (false, true), (true, false), (true, true)] {
    one.before.changes.push(Change { ..waive("2027-01-01"), id, lapsed: was })
    one.after.changes.insert(0, Change { ..waive("2027-01-01"), id, lapsed: is_now })
  }

  expect one.lapsed() == [1] and one.restored() == [2]
}
