// Coverage over time. It can change on only a few days, so only those are looked at.
import ./cover { Cover, Household }
import ./days { Day }
import ./elections
import ./family { Family, Member }
import ./prices { PlanKind }

// Nothing about the family takes effect after `first` and before `end`.
spec fn is_quiet(own: Family, first: Day, end: Day) -> Bool {
  every event in own.events {
    event.status is not :verified or not (first < event.takes_effect() < end)
  }
    and every change in own.changes {
      change.status is not :verified or not (first < change.first_day() < end)
    }
    and every death in own.deaths {
      death.status is not :verified or not (first < death.takes_effect() < end)
    }
    and every member in own.members {
      member.relation is not :child or not (first < member.day_of_age_limit() < end)
    }
}

// Returns the first day after `first` on which something takes effect, or `limit` if that's sooner.
fn quiet_until(own: Family, first: Day, limit: Day) -> Day {
  require first < limit
  claim first < result <= limit and is_quiet(own, first, result)

  var end = limit
  for event in own.events {
    if event.status is :verified and first < event.takes_effect() < end {
      end = event.takes_effect()
    }
  }

  for change in own.changes {
    if change.status is :verified and first < change.first_day() < end { end = change.first_day() }
  }

  for death in own.deaths {
    if death.status is :verified and first < death.takes_effect() < end {
      end = death.takes_effect()
    }
  }

  for member in own.members {
    if member.relation is :child and first < member.day_of_age_limit() < end {
      end = member.day_of_age_limit()
    }
  }

  end
}

// Returns a day up to which the household's coverage stays as it is on `first`.
pub fn steady_until(household: Household, kind: PlanKind, first: Day, limit: Day) -> Day {
  require first < limit
  claim first < result <= limit
  claim every day in first..result {
    household.cover_on(kind, day) == household.cover_on(kind, first)
  }

  var end = quiet_until(household.own, first, limit)
  for at, other in household.others {
    // The family itself stays quiet while the others are looked at.
    invariant first < end <= limit and is_quiet(household.own, first, end)

    // `end` only comes closer, so the families that were quiet until it still are.
    invariant every done in household.others[..at] { is_quiet(done, first, end) }

    end = quiet_until(other, first, end)
  }

  prove every day in first..end {
    household.cover_on(kind, day) == household.cover_on(kind, first)
  } by {
    cover_is_steady(household, kind, first, end, day)
  }

  end
}

proof fn family_is_steady(own: Family, kind: PlanKind, first: Day, end: Day, day: Day) {
  require first <= day < end and is_quiet(own, first, end)
  claim cover.plan_on(own, kind, day) == cover.plan_on(own, kind, first)
  claim every member in own.members {
    cover.is_enrolled(own, member, kind, day) == cover.is_enrolled(own, member, kind, first)
  }

  claim every person: Member {
    own.is_dead_by_any_report(person, day) == own.is_dead_by_any_report(person, first)
  }

  prove every id: Int { own.has(id, day) == own.has(id, first) }
}

proof fn cover_is_steady(household: Household, kind: PlanKind, first: Day, end: Day, day: Day) {
  require first <= day < end and is_quiet(household.own, first, end)
  require every other in household.others { is_quiet(other, first, end) }
  claim household.cover_on(kind, day) == household.cover_on(kind, first)

  family_is_steady(household.own, kind, first, end, day)
  prove every other in household.others {
    cover.plan_on(other, kind, day) == cover.plan_on(other, kind, first)
      and every person: Member {
        other.is_dead_by_any_report(person, day) == other.is_dead_by_any_report(person, first)
      }
      and every member in other.members {
        cover.is_enrolled(other, member, kind, day) == cover.is_enrolled(other, member, kind, first)
      }
  } by {
    family_is_steady(other, kind, first, end, day)
  }

  prove every member in household.own.members {
    household.takes(member, kind, day) == household.takes(member, kind, first)
  }

  filter_same(
    household.own.members,
    member => household.takes(member, kind, day),
    member => household.takes(member, kind, first),
  )
}

// The days from `first` up to `end`, which isn't one of them.
pub data Period { first: Day, end: Day, cover: Cover? }

// Divides the days from `first` up to `end` into the longest periods in which nothing changes.
pub fn periods(household: Household, kind: PlanKind, first: Day, end: Day) -> List<Period> {
  require first < end

  // Each day is in just one period, which has that day's cover.
  claim result.size > 0 and result[0].first == first and result[result.size - 1].end == end
  claim every period in result { period.first < period.end }
  claim every at in 1..result.size { result[at - 1].end == result[at].first }
  claim every period in result {
    every day in period.first..period.end { household.cover_on(kind, day) == period.cover }
  }

  var found = List<Period>(), day = first
  while day < end {
    next = steady_until(household, kind, day, end)
    current = household.cover_on(kind, day)
    if found.size > 0 and found[found.size - 1].cover == current {
      found[found.size - 1].end = next
    } else {
      found.push(Period { first: day, end: next, cover: current })
    }

    day = next
  }

  found
}

// A time in which one member stayed on one plan.
pub data Stay { first: Day, end: Day, plan_id: Int }

spec fn has_stay(stays: [Stay], plan_id: Int, day: Day) -> Bool {
  any stay in stays { stay.first <= day < stay.end and stay.plan_id == plan_id }
}

spec fn has_period(history: [Period], member_id: Int, plan_id: Int, day: Day) -> Bool {
  any period in history {
    period.first <= day < period.end
      and period.cover is some(found)
      and found.plan_id == plan_id
      and found.member_ids.has(member_id)
  }
}

pub fn stays_of(member_id: Int, history: [Period]) -> List<Stay> {
  proved require every period in history { period.first < period.end }

  // A member's stays have just the days on which the family's periods cover them, with that plan.
  claim every day: Day {
    every plan_id: Int {
      has_stay(result, plan_id, day) == has_period(history, member_id, plan_id, day)
    }
  }

  var stays = List<Stay>()
  for at, period in history {
    invariant every stay in stays { stay.first < stay.end }

    // Lengthening the last stay adds the same days as pushing a new one would.
    invariant every day: Day {
      every plan_id: Int {
        has_stay(stays, plan_id, day) == has_period(history[..at], member_id, plan_id, day)
      }
    }

    found = period.cover else continue
    if not found.member_ids.has(member_id) { continue }

    if edit stays.last() is some(stay)
        and stay.end == period.first
        and stay.plan_id == found.plan_id {
      stay.end = period.end
    } else {
      stays.push(Stay { first: period.first, end: period.end, plan_id: found.plan_id })
    }
  }

  stays
}
