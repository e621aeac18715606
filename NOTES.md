# Notes

## Open questions for the owner
SPEC.md is a brief, so these were decided here. Each is the employer's policy, and worth confirming.
- **What is "shortly after", and what does each event permit?** 30 days, or 60 for a birth or an adoption. It's the day of the request that counts, and not the day that the event is verified.
- **What is the age limit?** 26, for every plan. A child is covered through the day before that birthday.
- **How is part of a month priced?** By the day, with one rounding for each month and kind of plan. Payroll is monthly.
- **Who covers a person who is in two employees' families?** Their own plan, if they work here and have one. Otherwise it's the family that reported them first.

## Rules that must always hold
1. My benefits change outside the annual window only if I have a timely event that permits that kind of change.
2. Nobody has two plans of one kind on the same day.
3. My deductions plus my adjustments equal the premiums that I owe, to the cent, and payroll never rewrites what it has taken.
4. Nobody is covered by an event that isn't verified, after they've left the family, or past the age limit.
5. I pay the price of the tier that matches who was covered on each day.
6. No other employee can see or change my family's benefits, and only an administrator verifies an event.
