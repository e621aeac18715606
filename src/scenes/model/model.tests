// A slow, plain model of several families, written from README.md and NOTES.md. It uses nothing in
// rules/. Days count from 2027-01-01, which is day 0, and months from January, which is month 0.

pub const month_starts = [0, 31, 59, 90, 120, 151, 181, 212]
pub const day_count = 212

pub type Role = employee | spouse | child
pub type Kind = medical | dental
pub type Verdict = pending | verified | rejected
pub type Effect = joins | leaves | dies | neither
pub type Deed = choose_plan | waive | add_member | drop_member

// One family's entry for a person. `family` is its employee's id.
pub data Entry { id: Int, family: Int, role: Role, born: Int, turns_26: Int?, key: Text? }

pub data News {
  id: Int,
  entry_id: Int,
  effect: Effect,
  day: Int,
  verdict: Verdict,
  is_birth: Bool = false,
}

// `target` is the plan or the entry, if the deed has one.
pub data Choice {
  family: Int,
  deed: Deed,
  kind: Kind,
  target: Int,
  news_id: Int?,
  made: Int,
  starts: Int,
  is_lapsed: Bool = false,
  id: Int = 0,  // once it's accepted
}

// The prices are for the employee alone, with a spouse, with children and with both.
pub data Pricing { plan_id: Int, from_month: Int, cents: List<Int> }

pub data Covered { plan_id: Int, tier: Int, entry_ids: List<Int> }

// Each list is in the order that things were recorded.
pub data Model {
  entries: List<Entry> = [],
  news: List<News> = [],
  choices: List<Choice> = [],
  pricings: List<Pricing> = [],
}

// With `is_hopeful`, it's enough that their joining is pending.
fn Model.is_present(self, entry_id: Int, day: Int, is_hopeful: Bool = false) -> Bool {
  counted = @news.filter(news => {
    is_hoped_for = is_hopeful and news.effect == :joins and news.verdict == :pending
    news.entry_id == entry_id and (news.verdict == :verified or is_hoped_for)
  })

  var joined = Int.min_value(), left = Int.min_value()
  for news in counted {
    // After a day with both a hire and a termination, things are as they would be with neither.
    is_canceled = news.day < day
      and counted.any(other => other.day == news.day and other.effect == :joins)
      and counted.any(other => other.day == news.day and other.effect == :leaves)
    if is_canceled and news.effect != :dies { continue }
    if news.effect == :joins and news.day <= day { joined = max(joined, news.day) }
    if news.effect is :leaves | :dies and news.day < day { left = max(left, news.day) }
  }

  joined > left
}

fn Model.is_employed(self, family: Int, day: Int, is_hopeful: Bool = false) -> Bool {
  @entries.any(
    entry => entry.family == family
      and entry.role == :employee
      and @is_present(entry.id, day, is_hopeful)
      and not @dead_keys(day).has(entry.key else panic("an employee has a key"))
  )
}

fn Entry.is_grown(self, day: Int) -> Bool { @turns_26 is some(birthday) and day >= birthday }

fn Model.dead_keys(self, day: Int) -> Set<Text> {
  var keys = Set<Text>()
  for entry in @entries {
    has_died = @news.any(news => {
      news.entry_id == entry.id
        and news.effect == :dies
        and news.verdict == :verified
        and news.day < day
    })

    if has_died and entry.key is some(key) { _ = keys.add(key) }
  }

  keys
}

fn Model.is_employee(self, entry_id: Int) -> Bool {
  @entries.any(entry => entry.id == entry_id and entry.role == :employee)
}

fn Model.is_hire(self, news: News) -> Bool { news.effect == :joins and @is_employee(news.entry_id) }

// Each choice from the window first lets in the later ones that give way to it.
fn Model.in_turn(self, family: Int, kind: Kind) -> List<Choice> {
  made = @choices.filter(choice => choice.family == family and choice.kind == kind)
  var turns = List<Int>()
  for at, choice in made {
    for behind in at + 1..made.size {
      news = @news.first_where(news => made[behind].news_id == news.id) else continue
      if choice.news_id is none
          and choice.starts > made[behind].starts
          and (@is_hire(news) or news.day <= choice.made) {
        _ = turns.push_unique(behind)
      }
    }

    _ = turns.push_unique(at)
  }

  turns.map(at => made[at])
}

// A family's choices that have begun by that day, in order.
fn Model.begun(self, family: Int, kind: Kind, day: Int, counted: [Verdict]) -> List<Choice> {
  @in_turn(family, kind).filter(choice => {
    is_counted = @news.all(news => choice.news_id != news.id or counted.has(news.verdict))
    is_counted and not choice.is_lapsed and choice.starts <= day
  })
}

// Whether a waiver starts after that adding, on a day with no plan.
fn is_waived(adding: Choice, choices: [Choice]) -> Bool {
  choices.any(waiver => {
    waiver.deed == :waive and waiver.starts > adding.starts and {
      deciding =
        choices.filter(it => it.starts <= waiver.starts and it.deed is :choose_plan | :waive)
      deciding[deciding.size - 1].deed == :waive
    }
  })
}

// Plays a family's choices in order, and returns the plan and who has been added to it.
fn Model.replay(self, family: Int, kind: Kind, day: Int, counted: [Verdict]) -> (Int?, Set<Int>) {
  var plan_id: Int? = none, added = Set<Int>()
  choices = @begun(family, kind, day, counted)
  for choice in choices {
    match choice.deed {
      :choose_plan => plan_id = choice.target
      :waive => {
        plan_id = none
        added = Set()
      }
      :add_member => if not is_waived(choice, choices) { _ = added.add(choice.target) }
      :drop_member => _ = added.swap_remove(choice.target)
    }
  }

  (plan_id, added)
}

// Returns each family's plan. Employees get their places first, and then the others in the order
// that they were reported, and nobody gets a second. The dead get none.
pub fn Model.covered(self, kind: Kind, day: Int) -> Map<Int, Covered> {
  var by_family = Map<Int, Covered>(), placed = @dead_keys(day)
  for entry in @entries.sorted_by(entry => entry.role != :employee) {
    if not @is_employed(entry.family, day)
        or not @is_present(entry.id, day)
        or entry.is_grown(day) {
      continue
    }

    (chosen, added) = @replay(entry.family, kind, day, [:verified])
    plan_id = chosen else continue
    if entry.role != :employee and not added.has(entry.id) { continue }
    if not placed.add(entry.key else panic("whoever is verified has a key")) { continue }

    edit found = by_family.get_or_insert(entry.family, Covered { plan_id, tier: 0, entry_ids: [] })
    found.entry_ids.push(entry.id)
    if entry.role == :spouse { found.tier |= 1 }
    if entry.role == :child { found.tier |= 2 }
  }

  by_family
}

// `days` has what `covered` returns for each day.
pub fn Model.premium(self, days: [Map<Int, Covered>], family: Int, month: Int) -> Int {
  var total = 0
  for day in month_starts[month]..month_starts[month + 1] {
    found = days[day].get(family) else continue
    pricing = @pricings
        .sorted_by(pricing => pricing.from_month)
        .last_where(pricing => pricing.plan_id == found.plan_id and pricing.from_month <= month)
      else panic("a plan starts with prices")
    total += pricing.cents[found.tier]
  }

  length = month_starts[month + 1] - month_starts[month]
  total / length + (if 2 * (total % length) >= length { 1 } else { 0 })
}

// ## Why a period ends

pub data Cause { reason: Text, event_id: Int? = none, change_id: Int? = none }

// `day` is the entry's first day off that plan. This lists its family's causes, each with its rank
// and what breaks a tie, and returns the first.
pub fn Model.cause(self, entry: Entry, kind: Kind, plan_id: Int, day: Int) -> Cause {
  var causes: List<((Int, Int), Cause)> = [((9, 0), Cause { reason: "other" })]
  if entry.turns_26 == day { causes.push(((3, 0), Cause { reason: "age_limit" })) }

  for news in @news {
    about = @entries.first_where(it => it.id == news.entry_id) else panic("it was noted")
    if about.family != entry.family or news.verdict != :verified or news.day != day - 1 { continue }

    (rank, reason): (Int, Text) = match (news.effect, about.role) {
      (:dies, _) if about.key == entry.key => (1, "death")
      (:leaves, :spouse) if about.id == entry.id => (2, "divorce")
      (:dies, _) if @is_employees_key(about) => (4, "death")
      (:leaves, :employee) if not @is_present(about.id, day) => (5, "termination")
      else => continue
    }

    causes.push(((rank, news.id), Cause { reason, event_id: news.id }))
  }

  counted = @begun(entry.family, kind, day, [:verified])
  earlier = counted.filter(choice => choice.starts < day)
  for at, choice in counted {
    later = counted[at + 1..]
    has_new_plan = later.any(it => it.deed == :choose_plan)
    is_back = entry.role == :employee
      or later.any(
        it => it.deed == :add_member and it.target == entry.id and not is_waived(it, earlier)
      )
    rank = match choice.deed {
      :waive if not (is_back and has_new_plan) => 6
      :drop_member if choice.target == entry.id and not is_back => 6
      :choose_plan if choice.target != plan_id and not has_new_plan => 7
      else => continue
    }

    if choice.starts == day {
      causes.push(((rank, -at), Cause { reason: choice.deed.name, change_id: choice.id }))
    }
  }

  causes.sorted_by(cause => cause.0)[0].1
}

fn Model.is_employees_key(self, entry: Entry) -> Bool {
  @entries.any(it => it.family == entry.family and it.role == :employee and it.key == entry.key)
}

// ## What's accepted

// The status that a choice gets, if a window or an event permits it.
pub fn Model.status_of(self, choice: Choice) -> Int {
  if not @is_employed(choice.family, choice.starts, is_hopeful: true) { return 409 }
  if choice.deed is :choose_plan | :waive { return 201 }

  entry = @entries.first_where(entry => entry.id == choice.target) else return 404
  if entry.role == :employee { return 400 }
  if choice.deed == :drop_member { return 201 }

  is_dead = entry.key is some(key) and @dead_keys(choice.starts).has(key)
  is_out = is_dead or entry.is_grown(choice.starts) or @news.any(news => {
    news.entry_id == entry.id and match news.effect {
      :joins => news.verdict == :rejected
      :leaves | :dies => news.verdict == :verified and news.day < choice.starts
      :neither => false
    }
  })

  (plan_id, _) = @replay(choice.family, choice.kind, choice.starts, [:pending, :verified])
  if is_out or plan_id is none { 409 } else { 201 }
}

// A termination needs a job that day, though its hire may be pending or the employee dead.
pub fn Model.can_leave(self, entry_id: Int, effect: Effect, day: Int) -> Bool {
  if effect == :leaves and @is_employee(entry_id) {
    jobs = Model { news: @news.filter(news => news.effect != :dies) }
    return jobs.is_present(entry_id, day, is_hopeful: true)
  }

  @news.any(news => {
    news.entry_id == entry_id
      and news.effect == :joins
      and news.verdict != :rejected
      and news.day <= day
  })
}

fn Model.first_joining(self, entry_id: Int) -> Int {
  joinings = @news.filter(news => news.entry_id == entry_id and news.effect == :joins)
  joinings.map(news => news.day).min() else panic("everyone joins")
}

// Returns the id of each verified death, with that of each entry for the person who only joins
// later.
fn Model.early_deaths(self) -> List<(Int, Int)> {
  var found = List<(Int, Int)>()
  for death in @news.filter(news => news.effect == :dies and news.verdict == :verified) {
    named = @entries.first_where(entry => entry.id == death.entry_id) else panic("it was noted")
    for entry in @entries.filter(entry => entry.key is not none and entry.key == named.key) {
      if death.day < @first_joining(entry.id) { found.push((death.id, entry.id)) }
    }
  }

  found
}

// Whether one of those is new since `before`, or has its death or a joining among `touched`.
fn Model.brings_early_death(self, before: Model, touched: [News]) -> Bool {
  @early_deaths().any(((death_id, entry_id)) => {
    not before.early_deaths().has((death_id, entry_id))
      or touched.any(it => it.id == death_id or (it.entry_id == entry_id and it.effect == :joins))
  })
}

// Whether verifying this, which led here from `before`, is refused for the order of the dates.
pub fn Model.is_misdated(self, before: Model, verified: News) -> Bool {
  if @brings_early_death(before, [verified]) { return true }

  (id, effect) = (verified.entry_id, verified.effect)
  if effect == :leaves and @is_employee(id) { return not @can_leave(id, effect, verified.day) }

  @news.any(news => {
    news.entry_id == id
      and news.effect is :leaves | :dies
      and news.verdict == :verified
      and news.day < @first_joining(id)
      and (effect == :joins or news.id == verified.id)
  })
}

// Only a death in the family's own records ends a marriage.
fn Model.is_late_spouse(self, spouse: Entry, day: Int) -> Bool {
  spouse.role == :spouse and @news.any(news => {
    news.effect == :dies
      and news.verdict == :verified
      and news.day < day
      and @entries.any(named => {
        named.id == news.entry_id and named.family == spouse.family and named.key == spouse.key
      })
  })
}

// Whether a family has two spouses, or one person twice, on any day.
pub fn Model.has_clash(self) -> Bool {
  for day in 0..day_count {
    present =
      @entries.filter(entry => @is_present(entry.id, day) and not @is_late_spouse(entry, day))
    for at, a in present {
      for b in present[..at] {
        is_pair = a.key == b.key or (a.role == :spouse and b.role == :spouse)
        if a.family == b.family and is_pair { return true }
      }
    }
  }

  false
}

pub fn Model.has_two_birth_dates(self) -> Bool {
  @entries.any(a => @entries.any(b => a.key is not none and a.key == b.key and a.born != b.born))
}

// ## Corrections

pub fn Model.move_news(edit self, id: Int, day: Int) {
  edit news = @news.first_where(news => news.id == id) else panic("it was noted")
  news.day = day
  is_new_child = news.effect == :joins
    and @entries.any(entry => entry.id == news.entry_id and entry.role == :child)
  for edit choice in @choices {
    if choice.news_id != id { continue }
    choice.starts = day
    choice.is_lapsed = choice.made > day + (if is_new_child { 60 } else { 30 })
  }
}

pub fn Model.move_birth(edit self, person: Entry, born: Int, turns_26: Int) {
  var ids = List<Int>()
  for edit entry in @entries {
    if entry.id == person.id or (person.key is not none and entry.key == person.key) {
      ids.push(entry.id)
      entry.born = born
      if entry.role == :child { entry.turns_26 = turns_26 }
    }
  }

  for birth in @news.filter(news => news.is_birth and ids.has(news.entry_id)) {
    @move_news(birth.id, born)
  }
}

fn Model.is_unborn(self, news: News) -> Bool {
  @entries.any(entry => entry.id == news.entry_id and news.day < entry.born)
}

// The status, and any code, of the correction that led here from `before`.
pub fn Model.outcome_since(self, before: Model, today: Int) -> Text {
  var unborn = false, unjoined = false, future = @entries.any(entry => entry.born > today)
  for at, news in @news {
    is_moved = news.day != before.news[at].day
    is_employment = news.effect is :joins | :leaves
      and @entries.any(entry => entry.id == news.entry_id and entry.role == :employee)
    if news.day > today and not is_employment { future = true }
    if news.effect == :joins and @is_unborn(news) {
      if is_moved or not before.is_unborn(news) { unborn = true }
    }

    if news.effect is :leaves | :dies and not @can_leave(news.entry_id, news.effect, news.day) {
      was_sound =
        news.verdict != :rejected and before.can_leave(news.entry_id, news.effect, news.day)
      if is_moved or was_sound { unjoined = true }
    }
  }

  if future { return "400 in_the_future" }
  if unborn { return "400 wrong_birth_date" }
  moved = @news.filter(news => not before.news.has(news))
  if unjoined or @brings_early_death(before, moved) { return "409 not_joined" }
  if @has_clash() { "409 clash" } else { "200" }
}
