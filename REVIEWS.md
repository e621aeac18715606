# Reviews

## 2027-01-07, of 6ba5aff
Two bugs, both narrow, and both about a death that names another entry for the same person. Below, events are verified, Basic costs 10000 cents a month for the employee only, and today is 2027-01-07.

### Bugs
**1. A correction can put an employee's death before their hire, if another family reported the death.**
- *Input:* Gus is hired on 2026-12-18 and chooses Basic by that. Hal, also an employee, lists Gus as his spouse since 2010, with Gus's key, and reports his death on 2027-01-05. Payroll has run for 2027-01. Send `POST /events/:id/correct` for the death, with the year mistyped as `2026-01-05`.
- *Right answer:* 409 `not_joined`. README.md refuses a correction that would, "in any family", put a death before that member joined, and says that a verified death counts in every family that lists the person. The same correction does get 409 if the death is recorded in Gus's own family.
- *What it did:* 200, with `lapsed` and `restored` empty. Gus's period of 2026-12-18 through 2027-01-05 vanished, and his `owed_cents` went from 6129 to 0. Correcting his hire to 2027-01-06, the day after the death, also gets 200 and empties his history.

**2. A spouse whose death names their earlier marriage can still be added to a plan, and blocks the next marriage.**
- *Input:* Ann, hired on 2026-12-18 with Basic, married Sam in 2010, divorced him in 2012 and married him again in 2014, with the same key. His death on 2020-01-01 is recorded in her family, with the first marriage's `member_id`. She adds the second marriage's member by her hire. She also reports a marriage to someone else on 2027-01-07, and an administrator verifies it.
- *Right answer:* 409 `not_eligible` for adding him, since NOTES.md refuses a member who has left. 200 for the new marriage, since README.md gives `two_spouses` only until the death is recorded in her own family, and it is. Coverage already treats both entries as dead.
- *What it did:* Adding him got 201, and covers nobody. Verifying the marriage got 409 `two_spouses`, so her new spouse can't be covered. Both answers are right once the death is recorded a second time, for the other entry.

### For the owner to decide
Each of these was seen, and could hurt someone. No page mentions the first:
- **A divorce ends coverage only in the family that records it.** Two employees list each other as spouses, and one covers the other. The other's divorce on 2026-12-28 is verified. The ex-spouse stays covered with no end, and January is still priced at the spouse's tier.

These follow from what README.md or NOTES.md says:
- **Rejecting a marriage undoes a verified death elsewhere.** In bug 1's families, rejecting Hal's marriage leaves the death verified, but Gus is covered again with no end and is charged for it. Rule 4 says that never happens.
- **A corrected birth date can take away another family's whole plan.** Two employees list one baby, and one chose Basic by the birth on day 60. Correcting the other family's birth to one day earlier lapses that choice, though the baby was never on it. Only the administrator's reply and the list of changes say so.
- **A later choice for an earlier day erases a waiver.** Someone waives from December 28, and then chooses Gold by a birth on December 18. They have Gold with no end.
- **A mistyped window is permanent once anyone uses it.** It can't be deleted or altered, and the right one gets `window_clash`.
- **A period that another family's death report ended says only `other`.** This is the open question in NOTES.md.

The limits that the owner has already accepted are as README.md gives them. The ones that hurt most are those where a change gets 201 and leaves no plan: adding a member in the window and then waiving by a hire, and a rehire's choice that loses to a waiver made in between.

### What else was tried, with nothing found
- README.md's example, and 212 random scenes against a new model written from README.md and the ticket. Each had three families that share people, with ties, reversed decisions and corrections. The days covered, `ended_by` and the cents owed all agreed. They had one kind of plan, and every change was made on one day.
- Strangers and other employees on the routes that read, another family's ids in a change, odd names, malformed bodies and paging, and keys in refusals and in the log.
- Repeats with one `Idempotency-Key`, 16 at once too, and 32 callers who verify and correct one shared child at once.
- Killing the server while a run saved its lines. Nothing was kept, and the retry charged once.
- 10,000 families with 20 years of history. An ordinary run took 26 seconds, and the totals were right.
