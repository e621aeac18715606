// Compares the rules with a plain model, which lives through the days one at a time.
import time { Date, YearMonth }
import ./elections { Change }
import ./family { Death, Event, EventKind, Member, Status }
import ./permission { Action }
import ./premiums { Amounts, Item }
import ./prices { Plan, Prices }
import ./samples { choose, date, day, event, member }

// Everything happens in the first three months of 2027.
const day_count = 90
type Offset = Int where 0 <= it < day_count
type Who = Int where 1 <= it <= 4

fn date_at(offset: Int) -> Date { Date.from_day_number(day("2027-01-01") + offset) }

// Member 1 is the employee, 2 is a spouse, and 3 and 4 are children. Member 4 turns 26 on
// February 10.
const members = [
  member(1, :employee),
  member(2, :spouse),
  member(3, :child, "2020-01-01"),
  member(4, :child, "2001-02-10"),
]

const age_limit_offset = 40

// The prices are primes, so that shares of them need rounding.
const monthly_cents = [[10_007, 25_013, 20_011, 40_009], [11_003, 27_011, 22_003, 44_017]]

const plans = [0, 1].map(id => Plan {
  id,
  name: "Plan {id}",
  kind: :medical,
  monthly_cents: Prices {
    employee_only: monthly_cents[id][0],
    employee_and_spouse: monthly_cents[id][1],
    employee_and_children: monthly_cents[id][2],
    family: monthly_cents[id][3],
  },
  price_changes: [],
})

type Deed = joins | leaves | changes(Action)
data News { deed: Deed, who: Who, on: Offset, status: Status }

// To begin with, the whole family is on plan 0.
const opening: List<News> = [
  News { deed: :joins, who: 1, on: 0, status: :verified },
  News { deed: :joins, who: 2, on: 0, status: :verified },
  News { deed: :joins, who: 3, on: 0, status: :verified },
  News { deed: :joins, who: 4, on: 0, status: :verified },
  News { deed: :changes(:choose_plan), who: 2, on: 3, status: :verified },
  News { deed: :changes(:add_member), who: 2, on: 3, status: :verified },
  News { deed: :changes(:add_member), who: 3, on: 3, status: :verified },
  News { deed: :changes(:add_member), who: 4, on: 3, status: :verified },
]

// The employee and the spouse can come back, and a child can't.
table way_of_leaving(who: Who) -> EventKind {
  1    => :termination
  2    => :divorce
  else => :death
}

fn household_after(all_news: [News]) -> Household {
  var own = Family { members }
  for news in all_news {
    on = "{date_at(news.on)}"
    match news.deed {
      :joins => own.events.push(
        event(if news.who == 1 { :hire } else { :adoption }, on, news.who, news.status)
      )
      :leaves => own.events.push(event(way_of_leaving(news.who), on, news.who, news.status))
      :changes(action) => own.changes.push(Change {
        ..choose(0, on, news.status),
        action,
        plan_id: if action is :choose_plan { news.who % 2 } else { none },
        member_id: if action is :add_member | :drop_member { news.who } else { none },
      })
    }

    if news.deed is :leaves and way_of_leaving(news.who) is :death {
      own.deaths.push(Death {
        person_key: "P{news.who}",
        occurred_on: date(on),
        status: news.status,
      })
    }
  }

  Household { own }
}

data ModelDay { plan: Int?, covered: List<Int> }

fn model_days(all_news: [News]) -> List<ModelDay> {
  verified = all_news.filter(news => news.status is :verified)
  var days = List<ModelDay>(), present = Set<Int>(), dead = Set<Int>(), waived_on = 0
  for today in 0..day_count {
    is_rehired = present.has(1)
      and verified.any(news => news.deed is :joins and news.who == 1 and news.on == today)
    for news in verified {
      if news.deed is :joins and news.on == today { _ = present.add(news.who) }
    }

    var plan: Int? = none, added = Map<Int, Int>()  // with the latest day that each was added for
    for news in verified {
      if news.deed is :changes(action) and news.on <= today {
        match action {
          :choose_plan => plan = news.who % 2
          :waive => {
            plan = none
            added = Map()
          }
          :add_member => added[news.who] = max(news.on, added.get(news.who) else 0)
          :drop_member => _ = added.swap_remove(news.who)
        }
      }
    }

    if plan is none and verified.any(news => news.deed is :changes(:waive) and news.on == today) {
      waived_on = today
    }

    added.retain((_, on) => on >= waived_on)
    if not present.has(1) { plan = none }
    covered = [1, 2, 3, 4].filter(who => {
      plan is not none
        and present.has(who)
        and not dead.has(who)
        and (who == 1 or added.has(who))
        and not (who == 4 and today >= age_limit_offset)
    })

    days.push(ModelDay { plan, covered })
    for news in verified {
      if news.deed is :leaves and news.on == today and not (news.who == 1 and is_rehired) {
        _ = present.swap_remove(news.who)
        if way_of_leaving(news.who) is :death { _ = dead.add(news.who) }
      }
    }
  }

  days
}

fn model_premium(days: [ModelDay]) -> Int {
  var total = 0
  for today in days {
    plan = today.plan else continue
    column =
      today.covered.count(who => who == 2) + (if today.covered.any(who => who > 2) { 2 } else { 0 })
    total += monthly_cents[plan][column]
  }

  total / days.size + (if 2 * (total % days.size) >= days.size { 1 } else { 0 })
}

test "histories agree with the model on every day" (later: List<News>) {
  all_news = opening + later
  found = periods(household_after(all_news), :medical, day("2027-01-01"), day("2027-04-01"))
  for at in 1..found.size { expect found[at - 1].cover != found[at].cover }

  for who in 1..=4 {
    stays = stays_of(who, found)
    for at in 1..stays.size {
      expect stays[at - 1].end < stays[at].first or stays[at - 1].plan_id != stays[at].plan_id
    }

    for offset, expected in model_days(all_news) {
      today = day("2027-01-01") + offset
      plan_ids = stays.filter(stay => stay.first <= today < stay.end).map(stay => stay.plan_id)
      if expected.covered.has(who) and expected.plan is some(plan) {
        expect plan_ids == [plan]
      } else {
        expect plan_ids.is_empty()
      }
    }
  }
}

test "whenever the news comes, the charges end up as the model's premiums" (
  by_run: [List<News>; 3],
) {
  months = [(1, 0, 31), (2, 31, 59), (3, 59, 90)]
  var all_news = copy opening, charged = Amounts()
  for run, news in by_run {
    all_news.extend(news)
    owed = premiums.owed(household_after(all_news), plans, YearMonth { year: 2027, month: run + 1 })
    for item, cents in premiums.still_due(owed, charged) { charged.get_or_insert(item, 0) += cents }

    days = model_days(all_news)
    for (month, first, end) in months[..run + 1] {
      item = Item { month: YearMonth { year: 2027, month }, kind: :medical }
      expect (charged.get(item) else 0) == model_premium(days[first..end])
    }
  }
}
