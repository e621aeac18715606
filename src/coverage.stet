// Reports who is covered.
import json { Json }
import time { Date }
import server/db { Tx }
import server/http
import server/verbs { Verbs }
import ./access { Insider }
import ./families
import ./rules/cover { Household }
import ./rules/days { Day, NearDate, dawn, end_of_time }
import ./rules/ending
import ./rules/family { Event, Family, Member }
import ./rules/history { Stay }
import ./rules/prices { PlanKind, Tier }

pub fn add_routes(edit router: http.Router<Text>) {
  router.read("GET /employees/:employee_id/coverage", show_history)
  router.query("GET /employees/:employee_id/coverage/:date", show_day)
}

data PlanOfDay is Json { kind: PlanKind, plan_id: Int, tier: Tier, member_ids: List<Int> }
data DayView is Json { plans: List<PlanOfDay> }

fn show_day(insider: Insider, edit tx: Tx, date: NearDate) -> DayView {
  household = families.load_household(edit tx, insider)
  plans = PlanKind.all.filter_map(kind => {
    found = try household.cover_on(kind, date.day_number())
    PlanOfDay { kind, plan_id: found.plan_id, tier: found.tier, member_ids: found.member_ids }
  })

  DayView { plans }
}

// `through` is the last day that's covered. It's null if no end is known.
data PeriodView {
  kind: PlanKind,
  from: Date,
  through: Date?,
  plan_id: Int,
  tier: Tier,
  member_ids: List<Int>,
}

data EndedBy is Json { reason: Text, event_id: Int? = none, change_id: Int? = none }
data StayView { kind: PlanKind, from: Date, through: Date?, plan_id: Int, ended_by: EndedBy? }
PeriodView is Json { writes_null = true }
StayView is Json { writes_null = true }

data MemberHistory is Json { id: Int, name: Text, periods: List<StayView> }
data History is Json { periods: List<PeriodView>, members: List<MemberHistory> }

fn last_day_before(end: Day) -> Date? {
  if end == end_of_time { none } else { Date.from_day_number(end - 1) }
}

// A very large family takes a while, so this gives up its connection and lets other requests run.
fn show_history(insider: Insider, request: http.Request) -> History {
  household = db.snapshot(tx => families.load_household(edit tx, insider))
  request.compute(() => history_of(household))
}

fn history_of(household: Household) -> History {
  var view = History {
    periods: [],
    members: household.own.members.map(member => MemberHistory {
      id: member.id,
      name: member.name,
      periods: [],
    }),
  }

  leavings = ending.leavings_of(household.own)
  for kind in PlanKind.all {
    periods = history.periods(household, kind, dawn, end_of_time)
    for period in periods {
      found = period.cover else continue
      view.periods.push(PeriodView {
        kind,
        from: Date.from_day_number(period.first),
        through: last_day_before(period.end),
        plan_id: found.plan_id,
        tier: found.tier,
        member_ids: found.member_ids,
      })
    }

    for at, member in household.own.members {
      for stay in history.stays_of(member.id, periods) {
        view.members[at].periods.push(view_of(household.own, leavings, member, kind, stay))
      }
    }
  }

  view
}

fn view_of(own: Family, leavings: [Event], member: Member, kind: PlanKind, stay: Stay) -> StayView {
  proved require leavings == ending.leavings_of(own)
  claim (result.ended_by is none) == (result.through is none)

  (from, through) = (Date.from_day_number(stay.first), last_day_before(stay.end))
  ended_by = through.map(_ => match ending.cause_of(own, leavings, member, kind, stay) {
    :event(event) => EndedBy { reason: event.kind.name, event_id: event.id }
    :change(change) => EndedBy { reason: change.action.name, change_id: change.id }
    :age_limit => EndedBy { reason: "age_limit" }
    :other => EndedBy { reason: "other" }
  })

  StayView { kind, from, through, plan_id: stay.plan_id, ended_by }
}
