# Connecting Room Turnover
An HTTP service on Postgres that follows the connecting doors between hotel rooms, and tells housekeepers what to clean, lock and open. SPEC.md describes it, and NOTES.md has its rules.
