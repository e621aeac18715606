// When an employee may change their benefits.
import json { Json }
import sql { Row }
import time { Date }
import ./family { Event, EventKind }

pub type Action = choose_plan | waive | add_member | drop_member
pub Action is Json, Row

// It's open from `opens_on` through `closes_on`.
pub data Window is Json, Row { id: Int, opens_on: Date, closes_on: Date, coverage_starts_on: Date }
  where closes_on.day_number() < coverage_starts_on.day_number()

fn Window.is_open(self, today: Date) -> Bool {
  @opens_on.day_number() <= today.day_number() <= @closes_on.day_number()
}

// A divorce, a death or a termination ends coverage by itself, so that takes no change.
pub table permits(kind: EventKind, action: Action) -> Bool {
  :hire                            | _                           => true
  :marriage or :birth or :adoption | :choose_plan or :add_member => true
  :lost_other_coverage             | :choose_plan or :add_member => true
  :gained_other_coverage           | :waive or :drop_member      => true
  :divorce                         | :add_member or :drop_member => true
  _                                | _                           => false
}

table days_allowed(kind: EventKind) -> Int {
  :birth or :adoption => 60
  else                => 30
}

pub fn is_past_deadline(event: Event, date: Date) -> Bool {
  date.day_number() - event.day() > days_allowed(event.kind)
}

// Someone who is about to be hired can choose before their first day.
fn is_timely(event: Event, today: Date) -> Bool {
  not is_past_deadline(event, today) and (event.day() <= today.day_number() or event.kind is :hire)
}

// This says again what `is_timely` does, so that a slip in one can't change both.
spec fn justifies(event: Event, action: Action, today: Date) -> Bool {
  occurred = event.occurred_on.day_number()
  deadline = occurred + (if event.kind is :birth | :adoption { 60 } else { 30 })
  event.status is not :rejected
    and permits(event.kind, action)
    and (event.kind is :hire or occurred <= today.day_number())
    and today.day_number() <= deadline
}

pub type Grounds = window(Window) | event(Event)

// The right to make one kind of change on one day. Only this module can make one, and saving a
// change takes one.
pub type Permit {
  pub readonly action: Action,
  pub readonly made_on: Date,
  pub readonly starts_on: Date,
  pub readonly grounds: Grounds,
}
  claim if @grounds is :window(window) {
    window.opens_on.day_number() <= @made_on.day_number() <= window.closes_on.day_number()
      and @starts_on == window.coverage_starts_on
  }
  claim if @grounds is :event(event) {
    justifies(event, @action, @made_on) and @starts_on == event.occurred_on
  }

  // Nobody can wait until they're ill, and then buy coverage for the past without an event, or for
  // the distant past with one.
  claim @grounds is :event(_) or @starts_on.day_number() > @made_on.day_number()
  claim @starts_on.day_number() >= @made_on.day_number() - 60

pub type Refusal = no_open_window | event_rejected | not_permitted | not_timely

pub fn by_window(windows: [Window], action: Action, today: Date) -> Permit {
  claim succeeds == any window in windows {
    window.opens_on.day_number() <= today.day_number() <= window.closes_on.day_number()
  }

  claim if succeeds { result.action == action and result.made_on == today }
  claim if succeeds { result.grounds is :window(window) and windows.has(window) }

  open = windows.first_where(window => window.is_open(today)) else fail Refusal.no_open_window
  Permit { action, made_on: today, starts_on: open.coverage_starts_on, grounds: :window(open) }
}

// An event that's still pending will do, so that a slow administrator can't cost an employee their
// deadline. The change then has no effect until the event is verified.
pub fn by_event(event: Event, action: Action, today: Date) -> Permit {
  claim succeeds == justifies(event, action, today)
  claim if succeeds { result.action == action and result.made_on == today }
  claim if succeeds { result.grounds == :event(event) }

  if event.status is :rejected { fail Refusal.event_rejected }
  if not permits(event.kind, action) { fail Refusal.not_permitted }
  if not is_timely(event, today) { fail Refusal.not_timely }
  Permit { action, made_on: today, starts_on: event.occurred_on, grounds: :event(event) }
}
