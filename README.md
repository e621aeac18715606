# Family benefits enrollment

This is an HTTP service that keeps track of an employer's medical, dental and vision benefits, and saves its data in Postgres. Employees report life events, such as a birth or a marriage, and choose plans. Administrators verify the events and run payroll each month. The service works out who is covered on each day, and what each employee owes.

Coverage is never stored. It's derived from the events and the changes each time, so late news corrects the past, and the next payroll run charges or refunds the difference.

## Running it
You need Stet, Postgres 14 or later, openssl, and curl 7.82 or later. From this folder, start the server and wait until it answers:

    export ADMIN_TOKEN=$(openssl rand -hex 16)
    stet run > server.log 2>&1 &
    curl -s -w '\n' --retry 300 --retry-delay 1 --retry-connrefused 127.0.0.1:8080/healthz

`stet run` starts a Postgres of its own, and server.log says which folder has its data. The example below needs an empty database, so stop the server and remove that folder before you try it again.

The example hires Ann today, and she puts her new baby on her plan. Payroll runs before the birth has been verified, so it deducts too little. Paste this into the same shell:

    call() { curl -s -w '\n' -H "Authorization: Bearer $1" "127.0.0.1:8080$2" ${3:+--json} ${3:+"$3"}; }
    today=$(date -u +%F)

    call $ADMIN_TOKEN /plans '{"name":"Basic","kind":"medical","monthly_cents":{"employee_only":10000,"employee_and_spouse":25000,"employee_and_children":20000,"family":40000}}'
    call $ADMIN_TOKEN /employees '{"name":"Ann","born_on":"1990-05-05","hired_on":"'$today'","person_key":"A1"}'
    ann=$(call $ADMIN_TOKEN /accounts/2/token '{}' | cut -d'"' -f4)

    call $ann /employees/2/changes '{"action":"choose_plan","kind":"medical","plan_id":1,"event_id":1}'
    call $ann /employees/2/events '{"kind":"birth","occurred_on":"'$today'","new_member":{"name":"Kit","born_on":"'$today'"}}'
    call $ann /employees/2/changes '{"action":"add_member","kind":"medical","member_id":2,"event_id":2}'

    call $ADMIN_TOKEN /payroll-runs '{"month":"'${today%-*}'"}'
    call $ADMIN_TOKEN /events/2/verify '{"person_key":"K1"}'
    call $ann /employees/2/coverage
    call $ann /employees/2/statement

It prints nine replies. The amounts depend on how much of the month is left, and these are for January 7.
- The first two give the ids that the later requests use. Basic is plan 1, Ann is employee 2, and her hire is event 1.
- Ann's choice of Basic has `"status":"verified"`. The birth, and the change that adds Kit by it, are both `"pending"`.
- The payroll run has `"deducted_cents":8065`, which is 25 days at the price for Ann alone.
- Once the birth is verified, her coverage has the tier `employee_and_children` from today. Kit's period ends on the day before turning 26, with the reason `age_limit`.
- Her statement has `"owed_cents":16129` and `"pending_cents":8064`. The next run will take that difference as an adjustment.

To use a database of your own, run `stet build`, and start tmp/main with these settings. It creates its own tables.

| Setting | What it's for |
|-|-|
| `DATABASE_URL` | This names the database, as in postgres://benefits@localhost/benefits. |
| `ADMIN_TOKEN` | This is the first administrator's token. The server doesn't start unless it has at least 16 bytes. |
| `TIME_ZONE` | This is the employer's time zone, such as America/Chicago, and decides when a deadline passes. It's UTC unless you set it, and the server doesn't start with an unknown one. |
| `HOST` and `PORT` | The server listens on 127.0.0.1:8080 unless these say otherwise. |

## Routes
Bodies are JSON, and money is in cents. A refusal has an `error`, and most have a `code`. A write that's sent again with the same `Idempotency-Key` header isn't done twice, apart from issuing a token. The repeat gets the first reply, except that adding an employee or verifying an event gets 409 `already_done`, since nothing is kept of a request that may have a `person_key`. A payroll run that's sent again gets 409 `already_run`, with or without that header. The lists of employees, events, corrections, runs and lines come in pages, by `?after=` and `?limit=`.

| For administrators | |
|-|-|
| `POST /admins` | `name` |
| `POST /accounts/:id/token` | Gives an administrator or an employee a new token, and ends their last one. Account 1 is refused, since its token is `ADMIN_TOKEN` |
| `POST /plans` | `name`, `kind` (medical, dental or vision) and `monthly_cents`, which has the four tiers |
| `PUT /plans/:id/prices/:month` | The four tiers' prices from that month on, which may be in the past |
| `POST /windows`, `DELETE /windows/:id` | `opens_on`, `closes_on` and `coverage_starts_on` |
| `POST /employees`, `GET /employees` | `name`, `born_on`, `hired_on` and `person_key` |
| `GET /events?status=` | The events that are pending, or else verified or rejected |
| `POST /events/:id/verify`, `POST /events/:id/reject` | Verifying takes the `person_key` of whoever joins, and otherwise `{}` |
| `POST /events/:id/correct` | `occurred_on`, and a `reason` of 1 to 200 characters |
| `POST /members/:id/correct` | `name`, `born_on` or both, and a `reason` |
| `POST /payroll-runs`, `GET /payroll-runs` | `month`, such as 2027-03 |
| `GET /payroll-runs/:month/lines` | That run's deductions and adjustments |

A `person_key` is the employer's own reference for a human being, in capitals and digits. It's how the service knows that two families list the same person, and no reply shows it.

| For an employee, or an administrator who acts for them | |
|-|-|
| `GET /plans`, `GET /windows` | What's on offer |
| `GET /employees/:id` | The family's members and events |
| `POST /employees/:id/events` | `kind`, `occurred_on`, and the field in the table below |
| `POST /employees/:id/changes`, `GET` the same | `action`, `kind`, a `plan_id` or a `member_id` if the action needs one, and an `event_id` unless it's made in the window |
| `GET /employees/:id/corrections` | An entry for each date or name that was corrected in the family, oldest first |
| `GET /employees/:id/coverage/:date` | Each plan on that day, with its tier and members |
| `GET /employees/:id/coverage` | The family's periods of coverage, and each member's with why they end |
| `GET /employees/:id/statement` | What's owed, deducted and adjusted through the latest run, and the adjustments that the next will make |

A change that's made in the window starts on its `coverage_starts_on`. One that names an event starts on the day of the event, and counts once that's verified.

| Event | Field | Permits | Days to do it |
|-|-|-|-|
| `hire` (administrators only) | | `choose_plan`, `waive`, `add_member`, `drop_member` | 30 |
| `marriage` | `new_member` | `choose_plan`, `add_member` | 30 |
| `birth`, `adoption` | `new_member` | `choose_plan`, `add_member` | 60 |
| `lost_other_coverage` | | `choose_plan`, `add_member` | 30 |
| `gained_other_coverage` | | `waive`, `drop_member` | 30 |
| `divorce` | `member_id` | `add_member`, `drop_member` | 30 |
| `death` (administrators only, if it's the employee's own) | `member_id` | Nothing | |
| `termination` (administrators only) | | Nothing | |

A verified divorce, death or termination ends coverage by itself, however late it's reported. NOTES.md has the finer rules.

A verified death counts in every family that lists the person, whichever reported it. If they're an employee, it ends their employment for good. Their plans run through that day for everyone on them, a change that would start afterwards gets 409 `not_employed`, and a survivor whom another family has enrolled moves to that plan the next day. Rejecting the death undoes all of that.

When a hire and a termination share a day, employment is unbroken if a hire with an earlier date already has the employee employed on that day. Otherwise it's a job of one day. The order of reporting doesn't matter.

### When changes disagree
Where two changes disagree about a day, the one that was made later wins, with two exceptions.

If no plan is chosen on a waiver's first day, that waiver drops everyone who was added for an earlier day, whichever change was made first. They have to be added again. Where a later choice of plan undoes the waiver from its first day, it drops only those whose adding counts before it.

A change that names an event gives way to a window's change for the same kind of plan when all of these hold:
- The window's change was made first.
- It starts on a later day.
- The event is a hire, or happened on or before the day that the window's change was made.

The event's change then counts as if it had been made just before the first change that it gives way to, both for coverage and for whether a member can be added. So a new hire who chooses Gold in the window, and then Basic by her hire, has Basic this year and Gold next year. `GET /employees/:id/changes` still lists them in the order they were made.

The rule's limit is that an event which happens after next year was chosen, other than a hire, doesn't give way. A change by it carries on into next year, and replaces that choice.

### Why a period ends
Each period in a member's own list has `ended_by`. It's null when `through` is, and otherwise says what took the member off that plan, even if that lies ahead.

| Cause | `reason` | Also has |
|-|-|-|
| An event | `death`, `divorce` or `termination` | `event_id` |
| A change | `choose_plan`, `waive` or `drop_member` | `change_id` |
| Turning 26 | `age_limit` | |
| Another family's plan took them, or only another family reported the death | `other` | |

If several end a period together, it gives the first of these: the member's own death, their divorce, the age limit, the employee's death, a termination, a change. Of two events that still tie, it gives the lower id. Among changes, a waiver or a drop that no later change has undone for that member comes first, and then the one that counts last. Only verified events and changes that count are named, so the cause follows decisions and corrections as the dates do.

Another family's events and changes are never named, even to an administrator, and make no difference to a tie.

### Corrections
An event of any status can be corrected, and keeps its id, status and `reported_on`. A change that names it then starts on the corrected date, and keeps its `made_on`. If that's after the corrected deadline, the change shows as `lapsed`, and counts for nothing until another correction makes it timely. One that was made before the corrected date still counts, and no other reason for refusing a change is judged again. The reply has `lapsed` and `restored`: the ids, ascending, of the changes in any family that this correction made lapse or count again.

Deadlines, giving way, the age limit and coverage all go by the dates as they now stand, and the next run adjusts the charges.

A birth date is one fact. By either route, correcting it sets the `born_on` and the birth event of every member with that `person_key`, in every family. A name, or any other event's date, changes only where it's corrected.

A correction is refused whole if it would bring about one of these in any family, and gets the first that applies:
1. 400 `in_the_future`: a date after today, other than a hire's or a termination's.
2. 400 `wrong_birth_date`: someone joins before they're born.
3. 409 `not_joined`: a divorce, a death or a termination comes before that member joined, or a termination falls on a day with no job to end. This ignores rejected events, except a leaving that's being corrected. It's also given if a verified death comes before all the joinings, even the rejected ones, of any member with that person's key, and its `error` then has the other family's employee id.
4. 409 `two_spouses` or `listed_twice`, as for a decision.

Each value that changes leaves an entry in its own family's list, with `id`, `event_id` or `member_id`, `field`, `from`, `to` and `corrected_on`. Only administrators also see `reason`, and `by`, which is the id of the account that made it. A build from before corrections would ignore them in its coverage, so it won't start on a database that this one has opened.

## Limits
- **Only an event's date can be corrected.** One of the wrong kind, or about the wrong member, is rejected and reported again, and the changes that named it stop counting. If the new one's deadline has passed, they can't be made again.
- **A termination with a wrong date inside an earlier job can still be reported,** and verified. It cuts that job short, and the present one goes on.
- **Rejecting a rehire leaves its termination with nothing to end.** That's then a fault on record, so the rehire can be corrected to a day after it and verified again, and the job has no end.
- **A window's change keeps only what it names.** Someone who chooses Gold in the window and then waives this year by their hire has Gold next year, without the members whom they had added before. If all they did in the window was add a member, they have no plan next year.
- **A change that gives way also loses to those made in between,** since it moves ahead of them too. Someone who chooses in the window, then waives by a later event, and then is rehired in December and chooses a plan by that hire, has no plan.
- **A death ends a marriage only in the family that records it.** It ends the spouse's coverage everywhere, but the survivor's next marriage gets 409 `two_spouses` until the death is recorded in their own family too.
- **A divorce ends coverage only in the family that records it.** If two employees list each other as spouses, it has to be reported in both.
- **A stepchild stays covered after a divorce,** until 26, unless the employee drops them. No event takes a living child out of a family.
- **Rejecting a marriage, a birth or an adoption undoes a death that names that member,** for every other entry, since it removes their key. The death still shows as verified, but the person is covered and charged again until it's recorded for an entry that has the key.
- **A rejected hire counts as a joining when a death is compared with it.** So if an employee has a rejected hire from before the death that another family reports, that death can be verified or corrected to fall before their real hire, which empties their history.
- **The death of someone who dies before their first day gets 409 `not_joined`,** and still does once their hire is rejected. The way out is to reject the hire, correct it to the day of the death, and then verify the death.
- **A rehire can be dated before the employee's birth,** when it's reported and verified. Only a first hire and a correction are refused for that.
- **A later choice of plan for an earlier day erases a waiver.** Someone who waives from December 28, and then chooses Gold by a birth on December 18, has Gold with no end.
- **A member who was added in the window isn't protected from a waiver for a later day.** This is the exception to rule 8 in NOTES.md. Suppose that Pat waives by a rehire on March 1, and then adds her spouse in a window whose coverage starts on February 1. Her spouse is covered only through February 28. If she then chooses Gold by her first hire, that erases the waiver, and her spouse has no end. In the same way, a change for an earlier day can be what leaves no plan on such a waiver's first day, and the waiver then drops the member.
- **A mistyped window is permanent once anyone has used it.** It can't be altered or deleted, and the right one gets 409 `window_clash`.
- **Nothing spreads an adjustment.** The next run takes or returns all of it, however large or old it is, even for someone who has left.
- **Nothing imports coverage.** Existing staff whose hire is too old to permit a change get theirs through a window, or by a later event.

## What's proved, and what's only tested
A rule that's *proved* holds for any families and plans. `stet prove` checks those, and `stet test --scripts` runs the tests. Some rules are also *checked by the database* before each commit, whoever makes it.

Nearly all the proofs are about the functions in src/rules/, and they stop at the database and at HTTP. Loading the rows, passing them to those functions, saving the results and writing the replies are only tested.

The broadest tests send generated steps to both the server and a plain day-by-day model, in src/scenes/model/. They have three families that share people, two kinds of plan, price changes, reversed decisions, corrections and payroll runs. The server and the model have to agree on what's accepted, who is covered, why each period ends and what's charged.

### Which changes are accepted
These are proved:
- A change that names no event is permitted exactly when a window is open, and it never reaches into the past.
- A change that names an event is permitted exactly when that event is timely, isn't rejected and permits that kind of change. It never reaches back more than 60 days.
- The check on adding a member refuses anyone for a day after their verified death.

Each time that the server saves a change, it checks that it's the one that was permitted, with the same action, dates, and event or window. The database checks that the event is the employee's own and isn't rejected, or that the window was open, and that the change starts on the day that those give. It refuses to alter or delete a change, to alter a window, or to alter an event's kind, member or `reported_on`.

The table of what each event permits is only tested. So are the other reasons for which NOTES.md refuses a change, and that the route makes the check on adding a member. Tests also show that no change has to wait for its event to be verified, and that a full history never stops an administrator.

### Who is covered
These are proved:
- While the employee is employed and alive, the family has the plan that was last chosen, unless it was waived since. Otherwise it has none. "Last" goes by the order in which the changes count, among those that have taken effect.
- A job goes on through a same-day termination and rehire exactly when it began on an earlier day.
- A member is on the family's plan exactly when all of these hold:
  - They joined by a verified event of that family's, and haven't left by one.
  - They have no verified death before that day, whichever family reported it.
  - They aren't a child of 26 or more.
  - They're the employee, or they were added and haven't been dropped since, by name or by a waiver.
  - No family that comes first covers them.
- The tier matches who is on the plan.
- After a waiver that leaves no plan on its first day, a spouse or a child is covered only if they were added for that day or a later one. The order of the changes makes no difference to that.
- A change that gives way counts just before the first window's change that it gives way to, and any other counts last.
- From the day that a window's change starts, one that gave way to it can't alter the plan that was chosen or waived there.
- Nor can it alter whether a member who was added or dropped there is on the plan, with one exception. That's a member who was added, there or since, for a day before a waiver that leaves no plan, either with the new change or without it. Nothing else about next year is protected, as Limits says.
- The check on each decision finds any day with two spouses, or with one person twice, and refuses nothing else. It doesn't count a spouse after a death that the family recorded for any of their entries.

It's only tested that a change has its event's status, and that changes are placed one by one in the order they were made. So is that each family is loaded with its members' deaths, whichever family reported them, and that a decision which fails its check is undone.

It's also only tested that reporting or verifying a termination with no job to end is refused. The same goes for comparing a death with the person's joinings in every family, which family the refusal names, and two such requests that race.

### One plan of a kind
These are proved:
- A family has at most one plan of a kind on a day.
- Of the families that were loaded, each is given all those that share a key with it. Two families that are given each other never both cover one person.
- However many families enroll a person, one of them does cover them, unless they have a verified death.

The database checks that everyone who joined by a verified event has a key, and that no two employees have the same one. The query that finds the families to load is only tested. All of this depends on administrators giving a person the same key each time, which nothing can check.

### Histories, and why a period ends
These are proved:
- A family's periods of one kind don't overlap, and give the right coverage for every day. Each member's own periods have just the days and plans on which they're covered.
- A member's period is built with an `ended_by` just if it has a `through`.
- An event or a change that's named as the cause is the family's own, counts, and begins its effect on the day after the period.
- An event, a change or the age limit is given as the cause only if the member is off that plan on the next day.
- A period gets `other` for just two reasons. Either another family has enrolled the member in that kind of plan for the next day, or someone died on its last day and this family has no verified report of that.

The last two proofs assume a family as the routes save and load it. It has one employee, whoever has joined has a key, and its own deaths are among those that were loaded. Only the employee is terminated, and only someone else is divorced.

It's only tested that each period is as long as it can be, and that the cause which is given is the one that ended it. So are the order among several causes, and the dates, the `reason` and the id in the reply.

### Corrections
These are proved:
- Given its event, a change starts on that event's date, and is lapsed exactly when it was made after that date's deadline. Nothing else about it changes, and the dates that the event had before make no difference.
- A lapsed change doesn't count toward anyone's coverage.
- If the families' dates were in order, the checks for `in_the_future`, `wrong_birth_date` and `not_joined` find a fault exactly when the correction brings it about. They're made in that order, and a correction that changes nothing passes all three.

That proof of `not_joined` covers a termination with no job to end, and a leaving and a joining with the same `member_id`. A death that names another entry for the person is only tested.

The database checks that an event's date, or a member's name or birth date, changes only if its latest entry says so. It refuses to alter or delete an entry, and it checks that members with one key have one birth date.

It's only tested that each change is loaded with its event, so that correcting a date and correcting it back leaves coverage and premiums as they were. Tests also cover which members and births a birth date reaches, the name in the list of employees, and the reply's status, code and two lists. They show that a refusal undoes everything, and they try faults that were already on record and corrections that race.

### Money
These are proved, assuming that every plan which was chosen has been loaded:
- A day is priced at its plan and tier, by the latest prices that have begun, and a day with no plan costs nothing.
- A month's premium is the sum of its days' shares, to the nearest cent.
- Every month and kind up to the run's is owed, and none after it.
- With a run's lines, what each employee in it was charged equals what they owe, for every month and kind.
- A statement's totals are the sums of their parts. What's owed equals what's deducted, adjusted and pending, in all and for each month and kind.

The database checks that a run's saved totals equal its saved lines, and refuses to change or delete either.

It's only tested that a run takes in every employee, adds up what they were charged, and charges once when runs race or crash. The assumption about plans is tested by saving news of each kind at each point of a run, which also mustn't make the run start again. test/held_run.py tests that a run and other writes don't fail or hold up each other. It stops a run of the built server as it reads, saves and commits, and sends over 1,000 writes each time.

### Privacy
These are proved:
- Given a family's own records, just two facts from other families affect its coverage. One is whether a family that comes first covers someone whom it has enrolled, who may be the employee. The other is whether that person's death has been verified.
- Other families can decide when a period ends, but not which cause is given for an end on that day.

Those proofs don't cover correcting a shared person's birth date, which rewrites the records of every family that lists them, enrolled or not. That can move or lapse any change that named the birth, even the choice of the family's plan.

Who may call each route is only tested, by calling each employee's routes as another employee. Tests look for keys in refusals and in the log. Other tests play a scene twice with one thing different, and show that no reply depends on any of these:
- the text of a key
- another family's choices, beyond whom it covers first
- a correction in another family, beyond the birth date
- whether a shared child's period ended by another family's plan, or by a death that it reported

How long a reply takes isn't tested, and these things do show:
- An employee who enrolls a shared person learns the days, past and future, on which another plan of that kind covers them first. They don't learn which plan, its tier, who else is on it or why it ends.
- If the other family reports that person's death, they see the coverage end on that day, with `other` as its cause. An employee's own coverage shows their death too, whoever reported it.
- Trying to add someone shows whether they had died before that day.
- A shared person's corrected birth date shows in every family, with the day that it was corrected.
- Ids are counters, so their gaps show how many events, members, changes and corrections the whole staff has added.
- An administrator can tell that a key is taken.

## Size and speed
test/at_size.py runs two copies of the built server with the largest family that an employee can report, and corrects a birth date in ten such families, which takes about a second. It also reads a history of 30,000 periods with their causes, which takes under a second. slow/large_employer.sh has 10,000 families with five years of history. On four cores that it shared with Postgres, and with employees making 20 to 50 changes a second, none of which took over 0.2 seconds:

| Run | Lines saved | Time |
|-|-|-|
| An ordinary month, which rechecks all five years | 30,000 | About 9 seconds |
| A first run that charges for all five years at once | 1,770,000 | About 50 seconds |
| The run after every price is corrected five years back | 1,800,000 | About 55 seconds |
