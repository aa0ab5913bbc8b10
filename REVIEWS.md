# Reviews

## 2027-01-09, of ce15ae2
**No bug found.** Tried on the built program, with Postgres:
- 150 random days in a hotel of seven rooms with rings of doors, against a new model of the rules in NOTES.md. All 17,395 entries, rebookings, check-ins, removals and claims got the model's answer, 1,741 of them tries to add a room after check-in. So did the jobs, suites, spaces, offers and departures after each step.
- 200 races over two copies of the server, in which two checked-in parties, a new entry and a check-out all bear on one room. Never more than one party got it.
- Killing the server, and cutting its database connections, during 2,300 entries that were retried with their keys. Each was saved once, with all its rooms.
- No token, the wrong role, a revoked token, and an idempotency key used by someone else, for another request, or after a refusal.
- Odd names, years 1 to 9999, stays that meet to the microsecond, bad cursors, misspelled fields, and adding a room beside a party with no departure.
- 500 rooms with 91,000 bookings, standing claims and 32 callers, and then 100 bookings of all 500 rooms. The slowest request that was timed alone took 2 s, and paging lost or repeated nothing.

### For the owner to decide
README.md or NOTES.md names each of these gaps, and each was seen. The hotel is the ticket's, and A has checked in to 101 from March 1st to 3rd where a case names A.

1. **Guests can be refused a free, clean room next door, and the job list works against the remedy.** F books 102 and 103 from the 20th, and their door is opened as the jobs say. Rebooking A to 101 and 102 gets 409 `not_released`, and there's no job to lock that door. When a housekeeper locks it on request, the jobs to open it are listed again at once. If a colleague claims or does one first, the desk gets `door_claimed`, or `not_released` again. A door left open between two empty rooms also refuses A, with no job. The ticket lists no such refusal, and this is NOTES.md's open question. Should the desk be able to ask for a room to be made ready?
2. **A claimant isn't told when their job stops being safe.** Ana claims 101 to 102. A manager reports that side `locked`, the desk splits the party, and both halves check in. Ana then unlocks a door between strangers. Or, with her claim still standing, someone opens 102 to a stranger's 103, and her door then lets the stranger on into 101. Either way, the only sign is an `urgent` job to lock a door. A job that's done from an old list without a claim has no protection at all.
3. **A dismissed manager can keep full access.** They call `POST /accounts/1/token`, and their own token is then revoked. The token that they made still reads `/parties`, with the guests' names. Should revoking a manager's token end those that they handed out?
4. **A forgotten claim stops a check-out.** Ana claims 101 to 102, Bo reports both sides open, and the party checks in. Its check-out gets 409 `door_claimed` until Ana or a manager reports that side, and meanwhile no job or holdup shows the claim.
5. **A room is offered while guests who overstay are still in it.** Guests due out of 101 on January 3rd haven't checked out, and 101 is offered for the 9th with no warning. The other way round, a no-show who had 102 in January makes A's rebooking in March get `room_booked`, though `/vacancies` offers 102 for A's dates.
6. **Checking in the wrong party takes its room for all earlier time.** A party due in 101 on the 20th can be checked in today, and an entry for the 1st then gets `room_booked`. The only way back is to check it out, which deletes the booking.

Also, README.md says that a write with the same `Idempotency-Key` is only done once. By the server library's manual, a key is forgotten after a day. That wasn't tried.
