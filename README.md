# Family benefits enrollment

An HTTP service on Postgres. Employees report life events and choose plans, and administrators verify the events and run payroll. Coverage is never stored: it's derived for each day from the events and the changes, so late news corrects the past, and the next payroll run charges or refunds the difference.

## Running it
It needs Postgres 14 or later, and creates its own tables. `stet build` writes tmp/main.

    export ADMIN_TOKEN=$(openssl rand -hex 16)
    DATABASE_URL=postgres://benefits@localhost/benefits TIME_ZONE=UTC tmp/main &

`TIME_ZONE` is the employer's, such as America/Chicago, and decides when a deadline passes. The server listens on 127.0.0.1:8080 unless `HOST` and `PORT` say otherwise. On a new database, this hires Ann, covers her baby, and corrects a payroll that ran before the birth was verified:

    call() { curl -s -w '\n' -H "Authorization: Bearer $1" "127.0.0.1:8080$2" ${3:+--json "$3"}; }
    today=$(date -u +%F)

    call $ADMIN_TOKEN /plans '{"name":"Basic","kind":"medical","monthly_cents":{"employee_only":10000,"employee_and_spouse":25000,"employee_and_children":20000,"family":40000}}'
    call $ADMIN_TOKEN /employees '{"name":"Ann","born_on":"1990-05-05","hired_on":"'$today'","person_key":"A1"}'
    ann=$(call $ADMIN_TOKEN /accounts/2/token '{}' | cut -d'"' -f4)

    call $ann /employees/2/changes '{"action":"choose_plan","kind":"medical","plan_id":1,"event_id":1}'
    call $ann /employees/2/events '{"kind":"birth","occurred_on":"'$today'","new_member":{"name":"Kit","born_on":"'$today'"}}'
    call $ann /employees/2/changes '{"action":"add_member","kind":"medical","member_id":2,"event_id":2}'

    call $ADMIN_TOKEN /payroll-runs '{"month":"'${today%-*}'"}'
    call $ADMIN_TOKEN /events/2/verify '{"person_key":"K1"}'
    call $ann /employees/2/coverage
    call $ann /employees/2/statement

## Routes
Bodies are JSON, and money is in cents. A refusal has an `error`, and most have a `code`. A write that's sent again with the same `Idempotency-Key` header isn't done twice, apart from issuing a token. The lists of employees, events, runs and lines come in pages, by `?after=` and `?limit=`.

| For administrators | |
|-|-|
| `POST /admins` | `name` |
| `POST /accounts/:id/token` | Gives an administrator or an employee a new token, and ends their last one |
| `POST /plans` | `name`, `kind` (medical, dental or vision) and `monthly_cents`, which has the four tiers |
| `PUT /plans/:id/prices/:month` | The four tiers' prices from that month on, which may be in the past |
| `POST /windows`, `DELETE /windows/:id` | `opens_on`, `closes_on` and `coverage_starts_on` |
| `POST /employees`, `GET /employees` | `name`, `born_on`, `hired_on` and `person_key` |
| `GET /events?status=` | The events that are pending, or else verified or rejected |
| `POST /events/:id/verify`, `POST /events/:id/reject` | Verifying takes the `person_key` of whoever joins, and otherwise `{}` |
| `POST /payroll-runs`, `GET /payroll-runs` | `month`, such as 2027-03 |
| `GET /payroll-runs/:month/lines` | That run's deductions and adjustments |

A `person_key` is the employer's own reference for a human being, in capitals and digits. It's how the service knows that two families list the same person, and no reply shows it.

| For an employee, or an administrator who acts for them | |
|-|-|
| `GET /plans`, `GET /windows` | What's on offer |
| `GET /employees/:id` | The family's members and events |
| `POST /employees/:id/events` | `kind`, `occurred_on`, and the field in the table below |
| `POST /employees/:id/changes`, `GET` the same | `action`, `kind`, a `plan_id` or a `member_id` if the action needs one, and an `event_id` unless it's made in the window |
| `GET /employees/:id/coverage/:date` | Each plan on that day, with its tier and members |
| `GET /employees/:id/coverage` | The family's periods of coverage, and each member's |
| `GET /employees/:id/statement` | What's owed, deducted and adjusted through the latest run, and the adjustments that the next will make |

A change that's made in the window starts on its `coverage_starts_on`. One that names an event starts on the day of the event, and counts once that's verified.

| Event | Field | Permits | Days to do it |
|-|-|-|-|
| `hire` (administrators only) | | `choose_plan`, `waive`, `add_member`, `drop_member` | 30 |
| `marriage` | `new_member` | `choose_plan`, `add_member` | 30 |
| `birth`, `adoption` | `new_member` | `choose_plan`, `add_member` | 60 |
| `lost_other_coverage` | | `choose_plan`, `add_member` | 30 |
| `gained_other_coverage` | | `waive`, `drop_member` | 30 |
| `divorce` | `member_id` | `add_member`, `drop_member` | 30 |
| `death` | `member_id` | Nothing | |
| `termination` (administrators only) | | Nothing | |

A verified divorce, death or termination ends coverage by itself, however late it's reported. NOTES.md has the finer rules.

## What's proved, and what's only tested
The proofs are about the functions in src/rules/, for any family that they're given. Loading the rows, saving them and writing the replies are only tested.

- **Changes.** It's proved that a change is permitted exactly when a window is open, or when it names a timely event that isn't rejected and permits that kind of change. None reaches back more than 60 days, and none reaches back at all without an event. Saving a change takes such a permit. The table of what each event permits, and that the event is the employee's own, are tested.
- **One plan of a kind.** A family has at most one on a day. It's proved that two families never both cover one person, as long as each is given the other. Finding those families is only tested, and depends on administrators giving a person the same key each time.
- **Who is covered.** It's proved that everyone who's covered joined by a verified event and hasn't left since, that no child is covered at 26, that the plan was chosen by a change that took effect, and that the tier matches who is covered. Which of several changes wins, and so that everyone who should be covered is, is tested against a day-by-day model.
- **Histories.** It's proved that a family's periods have no gaps or overlaps, and give each day's coverage. Each member's own periods are tested against the model.
- **Money.** It's proved that a month's premium is the sum of its days' shares, to the nearest cent, and that what was charged plus what's found to be due equals what's owed, for every month and kind. Looking up a price, listing the months that are owed, and charging once when runs race or crash are only tested. The database refuses to change or delete a payroll line.
- **Privacy** is tested, by calling each employee's routes as another employee.

test/at_size.py runs two copies of the built server with the largest family that's allowed. In slow/large_employer.sh, a run for 10,000 families with five years of history takes about 12 seconds.
