territory,person,first_day,last_day
West,Ann,2024-01-01,2026-05-16
West,Bob,2026-05-17,
East,Dev,2025-01-01,
East,Eli,2026-04-01,
