# Notes

## Rules that must always hold
1. My benefits change outside the annual window only if I have a timely event that permits that kind of change.
2. Nobody has two plans of one kind on the same day, and no living person falls between two families that enrolled them.
3. My deductions plus my adjustments equal the premiums that I owe, to the cent, and payroll never rewrites what it has taken. Late news shows as pending until the next run.
4. Nobody is covered by an event that isn't verified, after they've left the family, or past the age limit. Nobody, employee or not, is covered or owes a premium for a day after their verified death, whichever family or entry it names.
5. I pay the price of the tier that matches who was covered on each day.
6. No other employee can see or change my family's benefits, and only an administrator verifies an event or makes a correction. A correction tells me no more of another family than a corrected birth date.
7. No reply or log shows a `person_key`.
8. What I chose for next year isn't undone by a change for an earlier day that names my hire, or an event that had already happened when I chose. README.md's limits give the one exception.
9. My coverage depends on the dates as they now stand, and not on the corrections that led there. Correcting a date and correcting it back leaves coverage and premiums as they were.
10. No change counts that was made after its event's corrected deadline.
11. No date or name changes without a lasting entry, and one person never has two birth dates.
12. Each of my periods that has an end has an `ended_by`, and no other does. An event or a change that it names is my own family's, counts, and begins its effect on the day after `through`. It never names another family's, even to an administrator.
13. A payroll run and my changes don't make each other fail, and no change waits for a run.
14. Once a waiver has ended my plan, nobody whom I added for an earlier day is covered again until I add them.

## Other rules
These are the ones that neither SPEC.md nor README.md gives.

### People and events
- A spouse or a child joins a family only by a marriage, a birth or an adoption, so one from years ago is reported with its real date. A stepchild is reported as an adoption. Joining doesn't put anyone on a plan.
- Only a hire or a termination may be reported ahead of time. Dates and months are in the years 1900 to 2199.
- A person is one employee for good. A rehire is a new `hire` event, and their last choices resume with it. Someone who has left keeps their token until it's replaced.
- An administrator can reverse a decision at any time, and coverage and charges follow. A decision is refused if it would leave two spouses, or one person twice, in a family on one day.
- A spouse or a child has a `person_key` only while their joining is verified, so verifying it after a rejection needs the key again. Without one, their birth date is corrected by itself. Verifying any joining again corrects the key. A key is refused if someone with another birth date has it, and an employee's is refused if another employee does.
- A death reaches other entries by the key of the member whom it names. In the family that records it, it ends every marriage to that person.
- Nobody leaves before joining, and a request that would have them do so gets 409 `not_joined`. A rejection never does.
  - A termination has to fall on a day of employment, going only by verified terminations and by hires that aren't rejected. So a rehire is reported before its termination.
  - A divorce or a death can be reported once the member has a joining by that day, in the reporter's own family, that isn't rejected.
  - Verifying a leaving or a joining is refused if a verified leaving would come before all of that member's joinings, even the rejected ones.
  - A verification, a correction or a new employee is refused if it would put a verified death before all the joinings of any member with that person's key, in any family. The `error` gives the other family's employee id, or the family's own if no other is at odds.
- A correction can't put even a rejected joining before a birth.
- A fault that's already on record stops a correction only if that event's own date moves. If it's a death before a person's joinings, it stops only what moves or verifies that death or one of those joinings.
- Once a family has 200 events, or 1,000 changes, only an administrator can add more of them.

### Changes
- There's one window for each year in which coverage starts, and windows don't overlap. Plans are never withdrawn.
- A deadline goes by the day of the change, and not the day that its event is verified. A change is lapsed or restored by its dates alone, even if its event is pending or rejected.
- An event that permits adding or dropping permits it for any spouse or child.
- A choice may be taken back within its deadline, with a full refund.
- Choices carry on from year to year. Changes that give way to the same window's change count in the order that they were made.
- Switching plans keeps the members, and waiving drops them all. So a later choice of plan undoes a waiver for the employee, but anyone else also has to be added again. Whether a waiver leaves no plan, and whom it drops, goes only by the changes that count.
- A change is refused if the employee isn't employed on the day that it would start, and wouldn't be if a pending hire were verified.
- Adding a member is refused if no plan is chosen for that day, going by the changes that are neither rejected nor lapsed, in the order that they count. It gets 409 `not_eligible` if they're too old, have left or were rejected, or if it's for a day after their verified death, wherever that was recorded.

### Coverage
- Coverage runs through the day of a divorce, a death or a termination. A waiver or a drop starts on the first day without coverage.
- The age limit is 26, for every plan. A child is covered through the day before that birthday, which is March 1 for one born on February 29.
- A person who is in two employees' families is covered by their own plan, if they work here and have one, and otherwise by the family that reported them first. The other family's change is accepted, and takes effect on any day that the first doesn't cover them.
- Only what would end a period by itself is its cause. So a termination isn't one if a rehire on that day or the next keeps the job going, and nor is choosing the same plan again. An event that only permits a change is never the cause.

### Payroll
- Part of a month is priced by the day, with one rounding for each month and kind of plan, and half a cent goes up.
- Payroll runs once for a month, in order, and not before that month begins. A month that's skipped, or was before the first run, is charged as an adjustment.
- A run gets 409 `overtaken` if an earlier month's is saved while it works, and can be sent again. News that arrives during a run may be left to the next.
