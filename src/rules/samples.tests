// Values for the rules' tests.
import time { Date }
import ./days { Day }
import ./family { Event, EventKind, Status }

pub fn date(text: Str) -> Date { Date.read(text) else panic("a test gives a real date") }
pub fn day(text: Str) -> Day { date(text).day_number() }

pub fn event(kind: EventKind, on: Str, member_id: Int = 1, status: Status = :verified) -> Event {
  Event { id: 0, kind, member_id, occurred_on: date(on), reported_on: date(on), status }
}
