# Reviews

## 2027-01-07, a second review, of 2207943
This looked where the review below didn't. It found three bugs, and none loses saved data. The code hasn't changed, so that review's two still stand. Below, events are verified, today is 2027-01-07, and Basic costs 10000 cents a month for the employee only, and 25000 with a spouse.

### Bugs
**1. Employees' changes can make a large payroll run fail, and the run makes their changes fail.**
- *Input:* The 10,000 families of slow/large_employer.sh, on the Postgres that `stet run` starts, with a window open. Send that script's first run, for 2025-11. Meanwhile, employees send 20 `choose_plan` changes a second between them.
- *Right answer:* 201 for the run and for every change. NOTES.md leaves news that arrives during a run to the next, and README.md gives this run as one that takes 75 to 90 seconds.
- *What it did:* After 71 seconds the run got 503 "it can't be done now". From the 44th second on, 543 changes got the same, of 1,411 in all. The log has `postgres code="53200" in="CreatePredicateLock"`. None of the run was saved, and it went through once nobody was writing.
- *How far it reaches:* One employee can do it alone, with under 600 changes sent while the run saves. It also hits the run after a price is corrected five years back. With three plans corrected, that failed twice at 20 changes a second, and passed at 10. With one, it failed at 50, and passed at 20. An ordinary month passed at about 140, and reads did no harm at 300.

**2. A child whose death another family reported can still be added to a plan.** This is like bug 2 below, but takes no remarriage.
- *Input:* Two employees, hired on 2026-12-20, list one child with the same key. The first reports the child's death on 2020-01-01. Each chooses Basic by their hire, and adds the child by it.
- *Right answer:* 409 `not_eligible` for both. NOTES.md refuses a member who has left, and README.md says that a verified death counts in every family that lists the person.
- *What it did:* The first got 409, and the second got 201.

**3. A rehire can be dated before the employee was born.**
- *Input:* For an employee who was born on 1980-01-01, report a `hire` with the year mistyped as `1927-01-05`, and verify it.
- *Right answer:* 400. `POST /employees` answers "Nobody is hired before they're born", and correcting a rehire to that same date gets 400 `wrong_birth_date`.
- *What it did:* 201, and then 200. The hire is on record as verified.

### For the owner to decide
Each of these was seen. The pages can be read as allowing them, but they could hurt someone.
- **A waiver doesn't drop someone who is added after it's made, for a day before it starts.** Ann waives in the window, from February 1. She then marries on January 7, and adds her spouse by that. Both periods end on January 31, with `waive`. In the next window she chooses Gold and adds nobody, but her spouse is on it from 2028, at the spouse's tier. Two events do the same: in one such case January was charged 25000, and not 10000. This follows from "the one that was made later wins", but NOTES.md says "Waiving drops them all, and they have to be added again".
- **A rehired employee's termination can be dated between their jobs, and then ends nothing.** Rae worked from 2015 to 2018, was rehired on 2026-12-14 with Basic, and was terminated on 2026-12-31. Correcting that to `2025-12-31` gets 200. She's then covered with no end, and `owed_cents` goes from 5806 to 15806. The same comes of reporting the wrong year at first, or of moving the rehire past the termination. In a first job, these corrections get 409 `not_joined`.
- **Bug 1 below takes no correction.** If Hal reports Gus's death as `2026-01-05` to begin with, it's accepted and verified, and Gus's history is emptied. README.md names this gap.
- **A stepchild stays covered after the divorce,** until 26, unless the employee drops them. No event takes a living child out of a family.

### What else was tried, with nothing found
- 300 families over six months, against a new model: three kinds of plan, two windows, 4,653 accepted changes made on 38 days, shared people, reversed decisions, corrections, price changes, and monthly runs with one skipped. Which changes were refused and why, the lapsed and restored lists, each day's coverage and each month's cents all agreed. This alone used a scratch copy, whose only difference was that today could be moved.
- Every list, paged by 1, 2 and 3, and a run of 2,190,000 lines paged to its end.
- Each route that writes, repeated with one `Idempotency-Key`, and one key used by two callers. An employee's token on other families' writes and on administrators' routes.
- Up to 64 callers who enroll, report and verify at once, among 300 families and among 10,000, with no run going.
- Cutting a run's connection to Postgres while it saved. Nothing was kept, and the retry charged once.
- A `TIME_ZONE` whose day differs from UTC's, a database with another `DateStyle` and time zone, the years 1900 and 2199, 150 rehires of one employee, and 199 children with keys of 40 characters.

## 2027-01-07, of 6ba5aff
Two bugs, both narrow, and both about a death that names another entry for the same person. Below, events are verified, Basic costs 10000 cents a month for the employee only, and today is 2027-01-07.

### Bugs
**1. A correction can put an employee's death before their hire, if another family reported the death.**
- *Input:* Gus is hired on 2026-12-18 and chooses Basic by that. Hal, also an employee, lists Gus as his spouse since 2010, with Gus's key, and reports his death on 2027-01-05. Payroll has run for 2027-01. Send `POST /events/:id/correct` for the death, with the year mistyped as `2026-01-05`.
- *Right answer:* 409 `not_joined`. README.md refuses a correction that would, "in any family", put a death before that member joined, and says that a verified death counts in every family that lists the person. The same correction does get 409 if the death is recorded in Gus's own family.
- *What it did:* 200, with `lapsed` and `restored` empty. Gus's period of 2026-12-18 through 2027-01-05 vanished, and his `owed_cents` went from 6129 to 0. Correcting his hire to 2027-01-06, the day after the death, also gets 200 and empties his history.

**2. A spouse whose death names their earlier marriage can still be added to a plan, and blocks the next marriage.**
- *Input:* Ann, hired on 2026-12-18 with Basic, married Sam in 2010, divorced him in 2012 and married him again in 2014, with the same key. His death on 2020-01-01 is recorded in her family, with the first marriage's `member_id`. She adds the second marriage's member by her hire. She also reports a marriage to someone else on 2027-01-07, and an administrator verifies it.
- *Right answer:* 409 `not_eligible` for adding him, since NOTES.md refuses a member who has left. 200 for the new marriage, since README.md gives `two_spouses` only until the death is recorded in her own family, and it is. Coverage already treats both entries as dead.
- *What it did:* Adding him got 201, and covers nobody. Verifying the marriage got 409 `two_spouses`, so her new spouse can't be covered. Both answers are right once the death is recorded a second time, for the other entry.

### For the owner to decide
Each of these was seen, and could hurt someone. No page mentions the first:
- **A divorce ends coverage only in the family that records it.** Two employees list each other as spouses, and one covers the other. The other's divorce on 2026-12-28 is verified. The ex-spouse stays covered with no end, and January is still priced at the spouse's tier.

These follow from what README.md or NOTES.md says:
- **Rejecting a marriage undoes a verified death elsewhere.** In bug 1's families, rejecting Hal's marriage leaves the death verified, but Gus is covered again with no end and is charged for it. Rule 4 says that never happens.
- **A corrected birth date can take away another family's whole plan.** Two employees list one baby, and one chose Basic by the birth on day 60. Correcting the other family's birth to one day earlier lapses that choice, though the baby was never on it. Only the administrator's reply and the list of changes say so.
- **A later choice for an earlier day erases a waiver.** Someone waives from December 28, and then chooses Gold by a birth on December 18. They have Gold with no end.
- **A mistyped window is permanent once anyone uses it.** It can't be deleted or altered, and the right one gets `window_clash`.
- **A period that another family's death report ended says only `other`.** This is the open question in NOTES.md.

The limits that the owner has already accepted are as README.md gives them. The ones that hurt most are those where a change gets 201 and leaves no plan: adding a member in the window and then waiving by a hire, and a rehire's choice that loses to a waiver made in between.

### What else was tried, with nothing found
- README.md's example, and 212 random scenes against a new model written from README.md and the ticket. Each had three families that share people, with ties, reversed decisions and corrections. The days covered, `ended_by` and the cents owed all agreed. They had one kind of plan, and every change was made on one day.
- Strangers and other employees on the routes that read, another family's ids in a change, odd names, malformed bodies and paging, and keys in refusals and in the log.
- Repeats with one `Idempotency-Key`, 16 at once too, and 32 callers who verify and correct one shared child at once.
- Killing the server while a run saved its lines. Nothing was kept, and the retry charged once.
- 10,000 families with 20 years of history. An ordinary run took 26 seconds, and the totals were right.
