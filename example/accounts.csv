customer,person,first_day,last_day
Acme Group,Cal,2025-01-01,
