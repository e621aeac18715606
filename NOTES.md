# Notes

## Open questions for the owner
SPEC.md is a brief, so these were decided here. Each is the employer's policy, and worth confirming.
- **What is "shortly after", and what does each event permit?** 30 days, or 60 for a birth or an adoption, as README.md's table says. It's the day of the change that counts, and not the day that the event is verified. An event that permits adding or dropping permits it for any spouse or child.
- **What is the age limit?** 26, for every plan. A child is covered through the day before that birthday, which is March 1 for one born on February 29.
- **How is part of a month priced?** By the day, with one rounding for each month and kind of plan, and half a cent goes up. Payroll is monthly.
- **Who covers a person who is in two employees' families?** Their own plan, if they work here and have one. Otherwise it's the family that reported them first. The other family's change is accepted, and takes effect on any day that the first doesn't cover them.
- **How much may an employee learn through a person whom two families share?** Rules 2 and 5 need their price to show the days on which the other plan covers that person, which is in tension with rule 6. Today that includes future days, so the end of the other plan shows as soon as a future termination is verified or a waiver is made, though its cause doesn't. A death that the other family reports shows too, as the end of that person's coverage, since otherwise they'd be charged for.
- **Should choices survive the correction of an event?** A wrong event is rejected and reported again, and the changes that named it stop counting. If the new one's deadline has passed, they can't be made again. So correcting an old hire by one day erases the coverage that was chosen with it. The alternative is to let an administrator amend an event's date, or a birth date, and move its changes with it.
- **May a choice be taken back within its deadline?** Today a new employee can use a plan for 30 days, waive it back to their first day, and be refunded in full. The alternative is to make each event's choices final.
- **Do ids have to be unguessable?** They're counters, so their gaps tell an employee how many events, members and changes the whole staff has added.
- **Should a large adjustment be spread out, or a refund have a time limit?** Today the next run takes or returns all of it, even for someone who has left.
- **How do existing staff get their coverage when the service is first used?** Only through a window, since their hire is too old to permit a change. There's no import.

## Rules that must always hold
1. My benefits change outside the annual window only if I have a timely event that permits that kind of change.
2. Nobody has two plans of one kind on the same day, and no living person falls between two families that enrolled them.
3. My deductions plus my adjustments equal the premiums that I owe, to the cent, and payroll never rewrites what it has taken. Late news shows as pending until the next run.
4. Nobody is covered by an event that isn't verified, after they've left the family, or past the age limit. Nobody, employee or not, is covered or owes a premium for a day after their verified death.
5. I pay the price of the tier that matches who was covered on each day.
6. No other employee can see or change my family's benefits, and only an administrator verifies an event.
7. No reply or log shows a `person_key`.
8. What I chose for next year isn't undone by a change for an earlier day that names my hire, or an event that had already happened when I chose.

## Other rules
- A spouse or a child joins a family only by a marriage, a birth or an adoption, so one from years ago is reported with its real date. A stepchild is reported as an adoption. Joining doesn't put anyone on a plan.
- Only a hire or a termination may be reported ahead of time. Dates and months are in the years 1900 to 2199.
- Coverage runs through the day of a divorce, a death or a termination. A waiver or a drop starts on the first day without coverage.
- A death goes by the `person_key` of the member whom it names, so it reaches other families only while that member has one.
- An administrator can reverse a decision at any time, and coverage and charges follow. A wrong event is rejected and reported again. Verifying one again corrects its `person_key`.
- A decision is refused if it would leave two spouses, or one person twice, in a family on one day. A key is refused if someone with another birth date has it, and an employee's if another employee does.
- Rejecting a marriage, a birth or an adoption removes that member's key, so verifying it again needs one.
- Choices carry on from year to year. Changes that give way to the same window's change count in the order that they were made.
- Switching plans keeps the members. Waiving drops them all, and they have to be added again.
- A change is refused if the employee isn't employed on the day that it would start, and wouldn't be if a pending hire were verified. Adding a member is refused if no plan is chosen for that day, going by all changes in the order that they count, or if they're too old, have left or were rejected.
- A person is one employee for good. A rehire is a new `hire` event, and their last choices resume with it. Someone who has left keeps their token until it's replaced.
- There's one window for each year in which coverage starts. Windows don't overlap, and one can't be deleted once a change has been made in it.
- Plans are never withdrawn.
- Payroll runs once for a month, in order, and not before that month begins. A month that's skipped, or was before the first run, is charged as an adjustment. A run gets 409 `overtaken` if an earlier month's is saved while it works, and can be sent again. News that arrives during a run may be left to the next.
- Once a family has 200 events, or 1,000 changes, only an administrator can add more of them.
