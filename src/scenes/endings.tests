// Why a period ends.
import server/scenarios
import ./deaths { with_gus }
import ./helpers/admin { correct_event, correct_member, reject, verify }
import ./helpers/setup { dental_id, gold_id, skip_to, with_plans }
import ./helpers/staff {
  birth_of, ended_by, ended_by_change, ended_by_event, enrolled, marriage_to, no_end,
}

with scenarios

test "a period is ended by a divorce once that's verified, or by the age limit ahead of time" {
  with_plans("2027-01-01", () => {
    ann = enrolled("ann", "2027-01-01")
    spouse = ann.enroll(marriage_to("Sam")).int_at("member_id")
    _ = ann.enroll(birth_of("Kit", "2001-06-10"))

    skip_to("2027-03-15")
    divorce = ann.report_leaving("divorce", "2027-03-15", spouse)
    expect ann.endings(1) == [no_end]

    _ = verify(divorce)
    expect ann.endings(1) == [ended_by_event("2027-03-15", "divorce", divorce)]
    expect ann.endings(2) == [ended_by("2027-06-09", "age_limit")]
    expect ann.endings() == [no_end]
    expect not ann.get("/coverage").json_at("periods").contains("ended_by")
  })
}

test "a period of each kind is ended by a termination, for everyone on it" {
  with_plans("2027-01-01", () => {
    bo = enrolled("bo", "2027-01-01")
    spouse = bo.enroll(marriage_to("Sam")).int_at("member_id")
    _ = bo.choose(dental_id, bo.hire_event_id, "dental")
    _ = bo.add(spouse, bo.hire_event_id, "dental")

    skip_to("2027-06-01")
    termination = verify(bo.report_as_admin("termination", "2027-04-30"))
    _ = verify(bo.report_as_admin("hire", "2027-06-01"))

    ended = ended_by_event("2027-04-30", "termination", termination)
    for member in 0..2 { expect bo.endings(member) == [ended, no_end, ended, no_end] }
  })
}

test "a period is ended by the employee's death before a termination, until that's rejected" {
  with_plans("2027-01-01", () => {
    di = enrolled("di", "2027-01-01")
    _ = di.enroll(marriage_to("Sam"))

    skip_to("2027-05-10")
    termination = verify(di.report_as_admin("termination", "2027-05-10"))
    death = verify(di.by_admin().report_leaving("death", "2027-05-10", di.member_id))
    for member in 0..2 {
      expect di.endings(member) == [ended_by_event("2027-05-10", "death", death)]
    }

    _ = reject(death)
    for member in 0..2 {
      expect di.endings(member) == [ended_by_event("2027-05-10", "termination", termination)]
    }
  })
}

test "a period is ended by a divorce before a termination, and a same-day rehire leaves that" {
  with_plans("2027-01-01", () => {
    hal = enrolled("hal", "2027-01-01")
    spouse = hal.enroll(marriage_to("Sam")).int_at("member_id")

    skip_to("2027-08-31")
    termination = verify(hal.report_as_admin("termination", "2027-08-31"))
    divorce = verify(hal.report_leaving("divorce", "2027-08-31", spouse))
    expect hal.endings() == [ended_by_event("2027-08-31", "termination", termination)]
    expect hal.endings(1) == [ended_by_event("2027-08-31", "divorce", divorce)]

    _ = verify(hal.report_as_admin("hire", "2027-08-31"))
    expect hal.endings() == [no_end]
    expect hal.endings(1) == [ended_by_event("2027-08-31", "divorce", divorce)]
  })
}

test "a period is ended by a drop before a later choice of plan" {
  with_plans("2027-01-01", () => {
    cy = enrolled("cy", "2027-01-01")
    spouse = cy.enroll(marriage_to("Sam")).int_at("member_id")
    _ = cy.enroll(birth_of("Kit", "2020-02-01"))

    skip_to("2027-11-10")
    dropped = cy.drop(spouse, none)
    switched = ended_by_change("2027-12-31", "choose_plan", cy.choose(gold_id, none))
    expect cy.endings() == [switched, no_end]
    expect cy.endings(1) == [ended_by_change("2027-12-31", "drop_member", dropped)]
    expect cy.endings(2) == [switched, ended_by("2046-01-31", "age_limit")]
  })
}

test "a period is ended by a waiver until that's undone for the member" {
  with_plans("2027-01-01", () => {
    gus = enrolled("gus", "2027-01-01")
    spouse = gus.enroll(marriage_to("Sam")).int_at("member_id")

    skip_to("2027-11-10")
    waived = gus.waive(none)
    switched = ended_by_change("2027-12-31", "choose_plan", gus.choose(gold_id, none))
    expect gus.endings() == [switched, no_end]
    expect gus.endings(1) == [ended_by_change("2027-12-31", "waive", waived)]

    _ = gus.add(spouse, none)
    expect gus.endings(1) == [switched, no_end]
  })
}

test "a period is ended by a change and not its event, and only while the change hasn't lapsed" {
  with_plans("2027-01-01", () => {
    ed = enrolled("ed", "2027-01-01")

    skip_to("2027-07-20")
    gain = verify(ed.report("gained_other_coverage", "2027-07-01")).int_at("id")
    waived = ed.waive(gain)
    expect ed.endings() == [ended_by_change("2027-06-30", "waive", waived)]

    skip_to("2027-08-10")
    _ = correct_event(gain, "2027-06-15")
    expect ed.endings() == [no_end]

    _ = correct_event(gain, "2027-07-05")
    expect ed.endings() == [ended_by_change("2027-07-04", "waive", waived)]
  })
}

test "a period is ended by the age limit before a drop, until the birth date is corrected" {
  with_plans("2027-01-01", () => {
    fay = enrolled("fay", "2027-01-01")
    kit = fay.enroll(birth_of("Kit", "2001-09-01")).int_at("member_id")

    skip_to("2027-09-01")
    dropped = fay.drop(kit, verify(fay.report("gained_other_coverage", "2027-09-01")).int_at("id"))
    expect fay.endings(1) == [ended_by("2027-08-31", "age_limit")]

    _ = correct_member(kit, born_on: "2001-10-01")
    expect fay.endings(1) == [ended_by_change("2027-08-31", "drop_member", dropped)]
  })
}

test "a period is ended by nothing that's named if only another family reported the death" {
  with_gus(all => {
    gus = copy all.gus
    _ = verify(all.report_death(is_by_hal: true))
    for member in 0..2 {
      expect gus.endings(member) == [ended_by("2027-06-10", "other")]
    }

    expect gus.by_admin().endings() == gus.endings()

    // The family's own cause is given if it has one, so a tie shows nothing either.
    termination = verify(gus.report_as_admin("termination", "2027-06-10"))
    expect gus.endings() == [ended_by_event("2027-06-10", "termination", termination)]

    death = verify(all.report_death(is_by_hal: false))
    expect gus.endings() == [ended_by_event("2027-06-10", "death", death)]
  })
}

test "a period is ended by nothing that's named if another family's plan takes the member" {
  with_plans("2027-01-01", () => {
    ann = enrolled("ann", "2027-01-01")
    _ = ann.enroll(marriage_to("Sam"))

    skip_to("2027-04-01")
    _ = enrolled("sam", "2027-04-01", gold_id)
    expect ann.endings(1) == [ended_by("2027-03-31", "other")]
  })
}
