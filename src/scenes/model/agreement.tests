// Each test draws the steps of a Trial, which compares the server with the model as it takes them.
import server/scenarios
import ./model { Deed, Verdict }
import ../helpers/admin { run_payroll }
import ../helpers/setup { with_server }
import ./trial { DaysAgo, DaysAhead, DaysAway, Person, Pick, Staff, Step, Trial, day_of }

with scenarios

test "the server agrees with the model on what's accepted, covered and charged" (
  steps: [Step; 14],
) {
  set_time_limit(5m)
  with_server(() => {
    var trial = Trial()
    trial.open()
    for step in steps { trial.take_step(step) }

    // This is before a run has settled the last of the news, and then after.
    trial.compare(trial.month - 1)
    trial.run_payroll()
  })
}

type Basis = window | hire(DaysAhead) | event(DaysAgo)

// The steps above seldom have one employee change one kind of plan on several grounds. Here Ann
// does, on the window's first day and on its last.
test "the server agrees with the model on which of an employee's changes wins" (
  by_month: [[(Basis, Deed, Pick); 8]; 2],
) {
  set_time_limit(5m)
  with_server(() => {
    var trial = Trial()
    trial.take_step(:changes_by_event(:ann, :choose_plan, :medical, 0, 28, :verified))
    trial.take_step(:takes_in(:ann, :kit, :medical, 28))
    expect run_payroll("2027-02").status() == 201
    for made in by_month {
      for (basis, deed, pick) in made {
        trial.take_step(match basis {
          :window => :changes_in_window(:ann, deed, :medical, pick)
          :hire(days_ahead) => :changes_by_hire(:ann, deed, :medical, pick, days_ahead)
          :event(days_ago) => :changes_by_event(:ann, deed, :medical, pick, days_ago, :verified)
        })

        trial.compare(trial.month - 1)  // The next change may hide this one.
      }

      trial.run_payroll()
    }
  })
}

type Upset = changes(Deed) | leaves | dies | dies_elsewhere | is_taken | is_rehired(Bool)

// Nor do they often end a period in several ways at once. Here everything takes effect on
// February 20, when Ann's child Lee turns 26. Bo's family lists her and Kit, and comes first for
// Kit.
test "the server agrees with the model on which of several causes ends a period" (
  upsets: [(Upset, Pick); 8],
) {
  set_time_limit(5m)
  with_server(() => {
    var trial = Trial()
    trial.take_step(:changes_by_event(:ann, :choose_plan, :medical, 0, 28, :verified))
    trial.take_step(:changes_by_event(:bo, :choose_plan, :dental, 0, 28, :verified))
    for person in [Person.ann, :kit] { trial.take_step(:takes_in(:bo, person, :dental, 28)) }
    for person in [Person.bo, :kit, :lee] { trial.take_step(:takes_in(:ann, person, :medical, 28)) }
    trial.correct_birth(trial.entry_of(:ann, 2), day_of("2001-02-20"))

    for (upset, pick) in upsets {
      steps: List<Step> = match upset {
        :changes(deed) => [:changes_by_event(:ann, deed, :medical, pick, 9, :verified)]
        :leaves => [:loses_member(:ann, pick, 10)]
        :dies => [:reports_death(:ann, pick, 10)]
        :dies_elsewhere => [:reports_death(:bo, pick, 10)]
        :is_taken => [
          :changes_by_event(:bo, :choose_plan, :medical, pick, 9, :verified),
          :changes_by_event(:bo, :add_member, :medical, 1, 9, :verified),
        ]
        :is_rehired(is_same_day) => [:is_rehired(:ann, if is_same_day { 10 } else { 9 }, :verified)]
      }

      for step in steps { trial.take_step(step) }
      trial.compare_causes(trial.staff[0])
    }
  })
}

type Week = Int where 0 <= it <= 5
type Turn = hired(Week, Verdict) | terminated(Week) | decided(Pick, Bool) | corrected(Pick, Week)

// Nor do they often give one employee several jobs. Ann's dates here are few, so that they tie.
test "the server agrees with the model on which terminations have a job to end" (
  turns: [Turn; 14],
) {
  set_time_limit(5m)
  with_server(() => {
    var trial = Trial()
    for turn in turns {
      hers = trial.model.news.filter(news => news.entry_id == trial.staff[0].member_id)
      match turn {
        :hired(week, verdict) => trial.take_step(:is_rehired(:ann, 7 * week, verdict))
        :terminated(week) => trial.take_step(:loses_member(:ann, 0, 7 * week))
        :decided(pick, is_verified) => {
          trial.decide(hers[pick % hers.size].id, if is_verified { :verified } else { :rejected })
        }
        :corrected(pick, week) => {
          trial.correct_event(hers[pick % hers.size], trial.today() - 7 * week)
        }
      }
    }
  })
}

type Fate =
  | marries(Staff, Week)
  | divorces(Staff, Pick, Week)
  | dies(Staff, Pick, Week)
  | is_added(Staff, Pick, Week)
  | verified(Pick, Pick)
  | rejected(Pick)
  | corrected(Pick, Week)

// Nor do they often list one person several times. Here Bo and Cy have each married Ann, and may do
// so again. A spouse whose marriage is verified again may turn out to be Bo.
test "the server agrees with the model on a death, whichever family or entry it names" (
  has_died: Bool,
  fates: [Fate; 12],
) {
  set_time_limit(5m)
  with_server(() => {
    var trial = Trial()
    for who in [Staff.bo, :cy] {
      trial.take_step(:changes_by_event(who, :choose_plan, :medical, 0, 28, :verified))
      trial.take_step(:takes_in(who, :ann, :medical, 35))
    }

    trial.take_step(:loses_member(:cy, 0, 28))
    trial.take_step(:takes_in(:cy, :ann, :medical, 21))
    if has_died { trial.take_step(:reports_death(:cy, 0, 14)) }  // It names his first marriage.
    for fate in fates {
      trial.take_step(match fate {
        :marries(who, week) =>
          :takes_in(who, if who == :ann { :bo } else { :ann }, :medical, 7 * week)
        :divorces(who, pick, week) => :loses_member(who, pick, 7 * week)
        :dies(who, pick, week) => :reports_death(who, pick, 7 * week)
        :is_added(who, pick, week) =>
          :changes_by_event(who, :add_member, :medical, pick, 7 * week, :pending)
        :verified(pick, key) => :verifies(pick, key)
        :rejected(pick) => :rejects(pick)
        :corrected(pick, week) => :corrects_event(pick, -7 * week)
      })
    }
  })
}

// Each step moves an event, and then either moves it back or leaves it there.
test "the server agrees with the model on corrections, and one that's taken back leaves no trace" (
  steps: [(Pick, DaysAway, Bool); 5],
) {
  set_time_limit(5m)
  with_server(() => {
    var trial = Trial()
    trial.open()
    for who in [Staff.ann, :bo] { trial.take_step(:takes_in(who, :zoe, :dental, 0)) }
    trial.take_step(:loses_member(:ann, 1, 5))
    trial.take_step(:changes_in_window(:ann, :choose_plan, :medical, 1))
    trial.take_step(:changes_by_hire(:ann, :waive, :medical, 0, 50))
    for (pick, days_away, is_taken_back) in steps {
      (news, before) = (trial.model.news[pick % trial.model.news.size], trial.shown())
      trial.correct_event(news, trial.today() + days_away)
      trial.compare(1)
      if is_taken_back {
        trial.correct_event(news, news.day)
        expect trial.shown() == before
      }
    }
  })
}
