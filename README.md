# Family benefits enrollment

An HTTP service on Postgres, which works out who in each employee's family is covered on each day, and what payroll should deduct for it.
