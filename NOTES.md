# Notes

## Open questions for the owner
- **Should a rejected hire count as a joining, when a death is compared with it?** The ticket says "all the joinings", so today it does. If an employee has a rejected hire from before the death that another family reports, that death can be verified or corrected to fall before their real hire, which empties their history.
- **Does rule 8 protect a member who was added in the window from a waiver for a later day?** Today it doesn't, since it's about changes for an earlier day. But one of those can be what leaves no plan on that waiver's first day, and the waiver then drops the member. It takes a waiver that was made before the window's change and starts after it, as by a rehire that lies ahead, and no plan chosen in the window.

## Rules that must always hold
1. My benefits change outside the annual window only if I have a timely event that permits that kind of change.
2. Nobody has two plans of one kind on the same day, and no living person falls between two families that enrolled them.
3. My deductions plus my adjustments equal the premiums that I owe, to the cent, and payroll never rewrites what it has taken. Late news shows as pending until the next run.
4. Nobody is covered by an event that isn't verified, after they've left the family, or past the age limit. Nobody, employee or not, is covered or owes a premium for a day after their verified death.
5. I pay the price of the tier that matches who was covered on each day.
6. No other employee can see or change my family's benefits, and only an administrator verifies an event or makes a correction. A correction tells me no more of another family than a corrected birth date.
7. No reply or log shows a `person_key`.
8. What I chose for next year isn't undone by a change for an earlier day that names my hire, or an event that had already happened when I chose.
9. My coverage depends on the dates as they now stand, and not on the corrections that led there. Correcting a date and correcting it back leaves coverage and premiums as they were.
10. No change counts that was made after its event's corrected deadline.
11. No date or name changes without a lasting entry, and one person never has two birth dates.
12. Each of my periods that has an end has an `ended_by`, and no other does. An event or a change that it names is my own family's, counts, and begins its effect on the day after `through`. It never names another family's, even to an administrator.
13. A payroll run and my changes don't make each other fail, and no change waits for a run.
14. Once a waiver has ended my plan, nobody whom I added for an earlier day is covered again until I add them.
15. A verified death is about the person, whichever family or entry it names.

## Other rules
- A spouse or a child joins a family only by a marriage, a birth or an adoption, so one from years ago is reported with its real date. A stepchild is reported as an adoption. Joining doesn't put anyone on a plan.
- Only a hire or a termination may be reported ahead of time. Dates and months are in the years 1900 to 2199.
- A deadline goes by the day of the change, and not the day that its event is verified. An event that permits adding or dropping permits it for any spouse or child.
- A change is lapsed or restored by its dates alone, even if its event is pending or rejected. A plan that has lapsed isn't one that a member can be added to.
- A spouse or a child who is pending or rejected has no key, so their birth date is corrected by itself, and has to match another family's before they can be given the same key.
- A correction can't put even a rejected joining before a birth.
- A fault that's already on record doesn't stop a correction, unless that event's own date moves.
- A choice may be taken back within its deadline, with a full refund.
- The age limit is 26, for every plan. A child is covered through the day before that birthday, which is March 1 for one born on February 29.
- A person who is in two employees' families is covered by their own plan, if they work here and have one, and otherwise by the family that reported them first. The other family's change is accepted, and takes effect on any day that the first doesn't cover them.
- Coverage runs through the day of a divorce, a death or a termination. A waiver or a drop starts on the first day without coverage.
- Only what would end a period by itself is its cause. So a termination isn't one if a rehire on that day or the next keeps the job going, and nor is choosing the same plan again. An event that only permits a change is never the cause.
- A waiver is undone for the employee by a later choice of plan. For anyone else, it also takes adding them again.
- A death goes by the `person_key` of the member whom it names, so it reaches other families only while that member has one.
- A verification, a correction or a new employee gets 409 `not_joined` if it would put a verified death before all the joinings, even the rejected ones, of any member with that person's key, in any family. Its `error` gives the other family's employee id, or the family's own if no other is at odds. Reporting a death goes by the reporter's own family alone. Such a fault that's already on record stops only what moves or verifies that death or one of those joinings.
- An administrator can reverse a decision at any time, and coverage and charges follow. A wrong date is corrected, and an event of the wrong kind or about the wrong member is rejected and reported again. Verifying one again corrects its `person_key`.
- A termination has to fall on a day of employment, going only by verified terminations and by hires that aren't rejected. Reporting or verifying one that doesn't gets 409 `not_joined`, so a rehire is reported before its termination. An earlier termination in the same job can still be reported and verified, and this never stops a rejection.
- A decision is refused if it would leave two spouses, or one person twice, in a family on one day. Verifying a leaving or a joining gets 409 `not_joined` if a verified leaving would come before all of that member's joinings, even the rejected ones. A key is refused if someone with another birth date has it, and an employee's if another employee does.
- Rejecting a marriage, a birth or an adoption removes that member's key, so verifying it again needs one.
- Choices carry on from year to year. Changes that give way to the same window's change count in the order that they were made.
- Switching plans keeps the members. Waiving drops them all, and they have to be added again. Whether a waiver leaves no plan, and whom it drops, goes only by the changes that count.
- A change is refused if the employee isn't employed on the day that it would start, and wouldn't be if a pending hire were verified. Adding a member is refused if no plan is chosen for that day, going by all changes in the order that they count, or if they're too old, have left or were rejected. Adding anyone for a day after their verified death gets 409 `not_eligible`, wherever it was recorded.
- A death that a family records ends every marriage to that person in that family.
- A person is one employee for good. A rehire is a new `hire` event, and their last choices resume with it. Someone who has left keeps their token until it's replaced.
- There's one window for each year in which coverage starts. Windows don't overlap, and one can't be deleted once a change has been made in it.
- Plans are never withdrawn.
- Part of a month is priced by the day, with one rounding for each month and kind of plan, and half a cent goes up.
- Payroll runs once for a month, in order, and not before that month begins. A month that's skipped, or was before the first run, is charged as an adjustment. A run gets 409 `overtaken` if an earlier month's is saved while it works, and can be sent again. News that arrives during a run may be left to the next.
- Once a family has 200 events, or 1,000 changes, only an administrator can add more of them.
