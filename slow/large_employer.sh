#!/bin/sh
# Runs payroll for 10,000 families of four, who have had three plans each for five years, and who go
# on making changes. The first run charges for all of those years, the second corrects their prices,
# and the third has to check them and adjust nothing.
# It takes two or three minutes, and needs PROGRAM, PORT, URL and an empty database in DATABASE_URL.
set -e
export ADMIN_TOKEN="a token for this script alone" TIME_ZONE=UTC
"$PROGRAM" 2> server.log &
server=$!
trap 'kill $server; grep -v audit server.log' EXIT
curl -fsS --retry 60 --retry-delay 1 --retry-connrefused "$URL/healthz" > /dev/null

psql -q -v ON_ERROR_STOP=1 "$DATABASE_URL" <<'SQL'
insert into plan (name, kind, employee_only, employee_and_spouse, employee_and_children, family)
  select 'Basic', kind, 100, 250, 200, 400 from unnest(array['medical', 'dental', 'vision']) kind;
insert into account (name, role) select 'Employee ' || n, 'employee' from generate_series(1, 10000) n;
insert into member (employee_id, relation, name, born_on, person_key)
  select id, (array['employee', 'spouse', 'child', 'child'])[n], 'Member', '2015-01-01', id || 'X' || n
  from account, generate_series(1, 4) n where role = 'employee' order by id, n;
insert into event (employee_id, kind, member_id, occurred_on, reported_on, status)
  select employee_id, case relation when 'employee' then 'hire' when 'spouse' then 'marriage' else 'birth' end,
    id, born_on, born_on, 'verified'
  from member;
insert into enrollment_window (opens_on, closes_on, coverage_starts_on)
  select make_date(y - 1, 11, 1), make_date(y - 1, 11, 15), make_date(y, 1, 1) from generate_series(2021, 2025) y;
insert into benefit_change (employee_id, action, kind, plan_id, window_id, made_on, starts_on)
  select account.id, 'choose_plan', kind, plan.id, w.id, opens_on, coverage_starts_on
  from account, plan, enrollment_window w where role = 'employee';
insert into benefit_change (employee_id, action, kind, member_id, window_id, made_on, starts_on)
  select employee_id, 'add_member', kind, member.id, w.id, opens_on, coverage_starts_on
  from member, plan, enrollment_window w where relation <> 'employee' and coverage_starts_on = '2021-01-01';
insert into enrollment_window (opens_on, closes_on, coverage_starts_on)
  values (current_date - 1, current_date + 2, current_date + 3);
analyze account, member, event, benefit_change;
SQL

# run MONTH CHANGES_A_SECOND DEDUCTED ADJUSTED
run() {
  python3 "$(dirname "$0")/run_amid_changes.py" "$1" "$2" > reply || { cat reply; exit 1; }
  cat reply
  grep -q "\"deducted_cents\":$3,\"adjusted_cents\":$4}" reply
}

run 2025-11 20 12000000 696000000
for plan in 1 2 3; do
  curl -fsS -X PUT "$URL/plans/$plan/prices/2021-01" -H "Authorization: Bearer $ADMIN_TOKEN" \
    --json '{"employee_only":100,"employee_and_spouse":250,"employee_and_children":200,"family":500}'
done
run 2025-12 50 15000000 177000000
run 2026-01 50 15000000 0
grep VmHWM /proc/$server/status
