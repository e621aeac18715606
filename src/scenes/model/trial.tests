// Plays steps on both the server and model.tests, which have to agree on whether each is accepted,
// on who is covered, on why that ends and on what's owed. Three employees share people, on two
// kinds of plan.
import json
import time { Date }
import server/scenarios { Reply }
import ../../rules/prices { Prices }
import ../../rules/samples
import ./model { Choice, Deed, Effect, Entry, Kind, Model, News, Pricing, Verdict }
import ../helpers/admin {
  add_plan, add_window, admin, correct_event, correct_member, outcome, run_payroll,
}
import ../helpers/setup { skip_to }
import ../helpers/staff { Amount, Employee, Joining, hire }

// ## Steps

pub type Staff = ann | bo | cy

// Kit and Kat are twins, so their keys can be mixed up. Lee turns 26 on March 10. Zoe joins by her
// birth, and the other children by adoption.
pub table Person | born_on: Str | role: model.Role {
  ann            | "1980-05-05" | :spouse
  bo             | "1980-05-05" | :spouse
  kit            | "2005-05-05" | :child
  kat            | "2005-05-05" | :child
  lee            | "2001-03-10" | :child
  zoe            | "2027-02-10" | :child
}

const other_birthdays: List<Text> = [
  "2001-02-20", "2001-04-20", "2005-05-05", "2026-12-30", "2027-02-15", "2027-03-20",
]

pub type DaysAgo = Int where 0 <= it <= 35
pub type DaysAhead = Int where -35 <= it <= 50
pub type DaysAway = Int where -59 <= it <= 30
pub type Pick = Int where 0 <= it < 24  // one of some plans, members or events, counting round
type MonthIndex = Int where 0 <= it <= 5

pub type Step =
  | takes_in(Staff, Person, Kind, DaysAgo)
  | changes_by_event(Staff, Deed, Kind, Pick, DaysAgo, Verdict)
  | changes_by_hire(Staff, Deed, Kind, Pick, DaysAhead)
  | changes_in_window(Staff, Deed, Kind, Pick)
  | loses_member(Staff, Pick, DaysAgo)
  | reports_death(Staff, Pick, DaysAgo)
  | is_rehired(Staff, DaysAgo, Verdict)
  | verifies(Pick, Pick)
  | rejects(Pick)
  | corrects_event(Pick, DaysAway)
  | corrects_birth(Staff, Pick, Pick)
  | reprices(Kind, Pick, MonthIndex, [u16; 4])
  | runs_payroll

// ## Starting

// Today is always the first of `month`.
pub data Trial { model: Model, staff: List<Employee>, month: Int }

fn date_of(day_number: Int) -> Date {
  Date { year: 2027, month: 1, day: 1 }.plus_days(day_number) else panic("it's near 2027")
}

pub fn day_of(date: Str) -> Int { samples.day(date) - samples.day("2027-01-01") }

// Nobody here is born on February 29.
fn birthday_at_26(born: Int) -> Int {
  date = date_of(born)
  day_of("{Date { ..date, year: date.year + 26 }}")
}

pub fn Trial.today(self) -> Int { model.month_starts[@month] }

// Plans 1 and 2 are medical, and 3 and 4 are dental.
fn plan_of(kind: Kind, pick: Int) -> Int { 1 + 2 * Int(kind) + pick % 2 }

pub fn Trial.entry_of(self, who: Staff, pick: Int) -> Entry {
  entries = @model.entries.filter(entry => entry.family == @staff[Int(who)].id)
  entries[(pick + 1) % entries.size]
}

pub fn Trial.new() -> Trial {
  var trial = Trial { model: Model {}, staff: [], month: 2 }
  for kind in Kind.all {
    for name in ["Basic", "Plus"] {
      plan_id = add_plan(name, kind.name).int_at("id")
      trial.model.pricings.push(Pricing {
        plan_id,
        from_month: -1,
        cents: [10_000, 25_000, 20_000, 40_000],
      })
    }
  }

  _ = add_window("2027-03-01", "2027-04-01", "2027-04-15")
  for who in Staff.all {
    employee = hire(who.name, "2027-02-01")
    (id, key) = (employee.member_id, who.name.upper_ascii())
    trial.model.entries.push(Entry {
      id,
      family: employee.id,
      role: :employee,
      born: day_of("1980-05-05"),
      turns_26: none,
      key,
    })

    trial.model.news.push(News {
      id: employee.hire_event_id,
      entry_id: id,
      effect: :joins,
      day: 31,
      verdict: :verified,
    })

    trial.staff.push(employee)
  }

  trial
}

// Everyone has plans and has taken in Kit, Ann is married to Bo, payroll has run for February, and
// one plan's prices change in March.
pub fn Trial.open(edit self) {
  for who in Staff.all {
    for kind in Kind.all {
      @take_step(:changes_by_event(who, :choose_plan, kind, Int(who), 28, :verified))
    }

    @take_step(:takes_in(who, :kit, :medical, 10 + 5 * Int(who)))
  }

  @take_step(:takes_in(:ann, :bo, :medical, 20))
  @take_step(:takes_in(:bo, :lee, :dental, 20))
  expect run_payroll("2027-02").status() == 201
  @take_step(:reprices(:medical, 0, 2, [10_007, 25_013, 20_011, 40_009]))
}

// ## Taking a step

// Notes an event that the server has accepted, and returns its id.
fn Trial.note(edit self, reported: Reply, effect: Effect, on: Int) -> Int {
  (id, entry_id) = (reported.int_at("id"), reported.int_at("member_id"))
  is_birth = reported.text_at("kind") == "birth"
  @model.news.push(News { id, entry_id, effect, day: on, verdict: :pending, is_birth })
  id
}

// `key` is for the spouse or the child who joins by the event, if there is one.
pub fn Trial.decide(edit self, id: Int, verdict: Verdict, key: Text? = none) {
  var after = copy @model
  edit news = after.news.first_where(news => news.id == id) else panic("it was noted")
  news.verdict = verdict
  decided = copy news
  for edit entry in after.entries {
    if entry.id == decided.entry_id and decided.effect == :joins and entry.role != :employee {
      entry.key = key
    }
  }

  body = if key is some(given) { json.object().put("person_key", given) } else { json.object() }
  route = if verdict == :verified { "verify" } else { "reject" }
  reply = admin().post("/events/{id}/{route}", body.finish())
  if after.has_two_birth_dates() {
    expect outcome(reply) == "409 other_person"
  } else if verdict == :verified and after.is_misdated(@model, decided) {
    expect outcome(reply) == "409 not_joined"
  } else if after.has_clash() {
    expect outcome(reply) is "409 two_spouses" | "409 listed_twice"
  } else {
    expect reply.status() == 200
    @model = after
  }
}

fn Trial.choose(edit self, who: Staff, choice: Choice, has_grounds: Bool) {
  body = match choice.deed {
    :choose_plan => json.object().put("plan_id", choice.target)
    :waive => json.object()
    :add_member | :drop_member => json.object().put("member_id", choice.target)
  }

  reply = @staff[Int(who)].change(choice.deed.name, body, choice.news_id, choice.kind.name)
  expect reply.status() == if has_grounds { @model.status_of(choice) } else { 409 }
  if reply.status() == 201 {
    @model.choices.push(Choice { ..choice, id: reply.int_at("id") })
  }
}

fn Trial.choice(
  self,
  who: Staff,
  deed: Deed,
  kind: Kind,
  pick: Int,
  news_id: Int?,
  starts: Int,
) -> Choice {
  target = if deed == :choose_plan { plan_of(kind, pick) } else { @entry_of(who, pick).id }
  Choice { family: @staff[Int(who)].id, deed, kind, target, news_id, made: @today(), starts }
}

fn Trial.birth_of(self, person: Person) -> Int {
  key = person.name.upper_ascii()
  @model.entries.first_where(entry => entry.key == key)?.born else day_of(person.born_on)
}

fn Trial.take_in(edit self, who: Staff, person: Person, kind: Kind, days_ago: Int) {
  (employee, born) = (copy @staff[Int(who)], @birth_of(person))
  on = if person == :zoe { born } else { max(born, @today() - days_ago) }
  how = if person == :zoe {
    "birth"
  } else if person.role == :spouse {
    "marriage"
  } else {
    "adoption"
  }

  reported = employee.report_joining(Joining {
    kind: how,
    on: "{date_of(on)}",
    name: person.name,
    born_on: "{date_of(born)}",
  })

  (news_id, id) = (@note(reported, :joins, on), reported.int_at("member_id"))
  @model.entries.push(Entry {
    id,
    family: employee.id,
    role: person.role,
    born,
    turns_26: if person.role == :child { birthday_at_26(born) } else { none },
    key: none,
  })

  choice = Choice {
    family: employee.id,
    deed: :add_member,
    kind,
    target: id,
    news_id,
    made: @today(),
    starts: on,
  }

  @choose(who, choice, @today() - on <= (if person.role == :child { 60 } else { 30 }))
  @decide(news_id, :verified, person.name.upper_ascii())
}

// A child only leaves by dying.
fn Trial.lose(edit self, who: Staff, entry: Entry, on: Int, is_death: Bool = false) {
  (employee, date) = (copy @staff[Int(who)], "{date_of(on)}")
  (reported, effect): (Reply, Effect) = match (entry.role, is_death) {
    (:employee, false) => (employee.report_as_admin("termination", date), :leaves)
    (:employee, true) => (employee.by_admin().report_leaving("death", date, entry.id), :dies)
    (:spouse, false) => (employee.report_leaving("divorce", date, entry.id), :leaves)
    else => (employee.report_leaving("death", date, entry.id), :dies)
  }

  if @model.can_leave(entry.id, effect, on) {
    @decide(@note(reported, effect, on), :verified)
  } else {
    expect outcome(reported) == "409 not_joined"
  }
}

// Whoever joins by it gets the key of anyone who has their birth date, or else tries another.
fn Trial.verify_again(edit self, news: News, pick: Int) {
  entry = @model.entries.first_where(entry => entry.id == news.entry_id) else panic("it was noted")
  if news.effect != :joins or entry.role == :employee { return @decide(news.id, :verified) }

  var alike = Person.all.filter(person => person.role == entry.role)
  if alike.any(person => @birth_of(person) == entry.born) {
    alike.retain(person => @birth_of(person) == entry.born)
  }

  @decide(news.id, :verified, alike[pick % alike.size].name.upper_ascii())
}

// `after` is what the model becomes if the correction is accepted.
fn Trial.check_correction(edit self, reply: Reply, after: Model) {
  answer = outcome(reply).replace("two_spouses", "clash").replace("listed_twice", "clash")
  expect answer == after.outcome_since(@model, @today())
  if answer != "200" { return }

  var lapsed = List<Int>(), restored = List<Int>()
  for at, choice in after.choices {
    if choice.is_lapsed == @model.choices[at].is_lapsed { continue }
    if choice.is_lapsed { lapsed.push(at + 1) } else { restored.push(at + 1) }
  }

  expect reply.body == json.object().put("lapsed", lapsed).put("restored", restored).finish()
  @model = after
}

pub fn Trial.correct_event(edit self, news: News, on: Int) {
  var after = copy @model
  if news.is_birth {
    child =
      @model.entries.first_where(entry => entry.id == news.entry_id) else panic("it was noted")
    after.move_birth(child, on, birthday_at_26(on))
  } else {
    after.move_news(news.id, on)
  }

  @check_correction(correct_event(news.id, "{date_of(on)}"), after)
}

pub fn Trial.correct_birth(edit self, person: Entry, born: Int) {
  var after = copy @model
  after.move_birth(person, born, birthday_at_26(born))
  @check_correction(correct_member(person.id, born_on: "{date_of(born)}"), after)
}

pub fn Trial.take_step(edit self, step: Step) {
  match step {
    :takes_in(who, person, kind, days_ago) => @take_in(who, person, kind, days_ago)
    :changes_by_event(who, deed, kind, pick, days_ago, verdict) => {
      on = @today() - days_ago
      how = if deed is :choose_plan | :add_member { "lost" } else { "gained" }
      id = @note(@staff[Int(who)].report("{how}_other_coverage", "{date_of(on)}"), :neither, on)
      @choose(who, @choice(who, deed, kind, pick, id, on), days_ago <= 30)
      if verdict != :pending { @decide(id, verdict) }
    }
    :changes_by_hire(who, deed, kind, pick, days_ahead) => {
      on = @today() + days_ahead
      id = @note(@staff[Int(who)].report_as_admin("hire", "{date_of(on)}"), :joins, on)
      @choose(who, @choice(who, deed, kind, pick, id, on), days_ahead >= -30)
      @decide(id, :verified)
    }
    :changes_in_window(who, deed, kind, pick) => {
      // The window closes on April 1, and its coverage starts on day 104.
      @choose(who, @choice(who, deed, kind, pick, none, 104), @month <= 3)
    }
    :loses_member(who, pick, days_ago) => @lose(who, @entry_of(who, pick), @today() - days_ago)
    :reports_death(who, pick, days_ago) => {
      @lose(who, @entry_of(who, pick), @today() - days_ago, is_death: true)
    }
    :is_rehired(who, days_ago, verdict) => {
      on = @today() - days_ago
      id = @note(@staff[Int(who)].report_as_admin("hire", "{date_of(on)}"), :joins, on)
      if verdict != :pending { @decide(id, verdict) }
    }
    :verifies(pick, key) => @verify_again(@model.news.reversed()[pick % @model.news.size], key)
    :rejects(pick) => @decide(@model.news.reversed()[pick % @model.news.size].id, :rejected)
    :corrects_event(pick, days_away) => {
      @correct_event(@model.news.reversed()[pick % @model.news.size], @today() + days_away)
    }
    :corrects_birth(who, pick, date) => {
      @correct_birth(@entry_of(who, pick), day_of(other_birthdays[date % other_birthdays.size]))
    }
    :reprices(kind, pick, from_month, given) => {
      (plan_id, cents) = (plan_of(kind, pick), given.map(price => Int(price)))
      prices = Prices {
        employee_only: given[0],
        employee_and_spouse: given[1],
        employee_and_children: given[2],
        family: given[3],
      }

      path = "/plans/{plan_id}/prices/2027-0{from_month + 1}"
      expect admin().put(path, json.encode(prices)).status() == 204
      @model.pricings.push(Pricing { plan_id, from_month, cents })
    }
    :runs_payroll => if @month < 6 { @run_payroll() }
  }
}

// A run settles all that was pending. Then a month passes.
pub fn Trial.run_payroll(edit self) {
  expect run_payroll("2027-0{@month + 1}").status() == 201
  for employee in @staff { expect employee.pending_adjustments() == [] }

  @compare(@month)

  skip_to("{date_of(model.month_starts[@month + 1])}")
  @month += 1
}

// ## Comparing

data Span is json.Json {
  kind: Kind,
  from: Date,
  through: Date?,
  plan_id: Int,
  tier: Text,
  member_ids: List<Int>,
}

data EndedBy is json.Json { reason: Text, event_id: Int?, change_id: Int? }
data Stay is json.Json { kind: Kind, through: Date?, plan_id: Int, ended_by: EndedBy? }
data MemberHistory is json.Json { id: Int, periods: List<Stay> }

pub fn Trial.compare_causes(self, employee: Employee) {
  for member in json.decode<List<MemberHistory>>(employee.get("/coverage").json_at("members")) {
    entry = @model.entries.first_where(entry => entry.id == member.id) else panic("it was noted")
    for stay in member.periods {
      expect stay.ended_by == stay.through.map(last => {
        cause = @model.cause(entry, stay.kind, stay.plan_id, day_of("{last}") + 1)
        EndedBy { reason: cause.reason, event_id: cause.event_id, change_id: cause.change_id }
      })
    }
  }
}

pub fn Trial.compare(self, last_run: Int) {
  tiers = ["employee_only", "employee_and_spouse", "employee_and_children", "family"]
  by_kind = Kind.all.map(kind => List.filled_by(model.day_count, on => @model.covered(kind, on)))
  for employee in @staff {
    @compare_causes(employee)
    periods = json.decode<List<Span>>(employee.get("/coverage").json_at("periods"))
    statement = employee.get("/statement")
    amounts = ["lines", "pending_adjustments"].flat_map(
      list => json.decode<List<Amount>>(statement.json_at(list))
    )

    var owed = 0
    for kind in Kind.all {
      for on, covered in by_kind[Int(kind)] {
        date = date_of(on)
        found = periods
          .filter(span => span.kind == kind and span.from <= date <= (span.through else date))
          .map(span => "{date} {span.plan_id} {span.tier} {span.member_ids}")
        if covered.get(employee.id) is some(it) {
          expect found == ["{date} {it.plan_id} {tiers[it.tier]} {it.entry_ids}"]
        } else {
          expect found == []
        }
      }

      for month in 0..=last_run {
        premium = @model.premium(by_kind[Int(kind)], employee.id, month)
        expect amounts
            .filter(amount => amount.kind == kind.name and amount.month.month == month + 1)
            .sum(amount => amount.cents)
          == premium
        owed += premium
      }
    }

    expect statement.int_at("owed_cents") == owed and amounts.sum(amount => amount.cents) == owed
  }
}

// Returns all that the staff are shown, but for their lists of corrections.
pub fn Trial.shown(self) -> List<Text> {
  @staff.flat_map(employee => copy employee.all_shown()[..4])
}
