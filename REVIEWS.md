# Reviews

## 2027-01-09, of ce15ae2
**No bug found.** Tried on the built program, with Postgres:
- 150 random days in a hotel of seven rooms with rings of doors, against a new model of the rules in NOTES.md. All 17,395 entries, rebookings, check-ins, removals and claims got the model's answer, 1,741 of them tries to add a room after check-in. So did the jobs, suites, spaces, offers and departures after each step.
- 200 races over two copies of the server, in which two checked-in parties, a new entry and a check-out all bear on one room. Never more than one party got it.
- Killing the server, and cutting its database connections, during 2,300 entries that were retried with their keys. Each was saved once, with all its rooms.
- No token, the wrong role, a revoked token, and an idempotency key used by someone else, for another request, or after a refusal.
- Odd names, years 1 to 9999, stays that meet to the microsecond, bad cursors, misspelled fields, and adding a room beside a party with no departure.
- 500 rooms with 91,000 bookings, standing claims and 32 callers, and then 100 bookings of all 500 rooms. The slowest request that was timed alone took 2 s, and paging lost or repeated nothing.

### For the owner to decide
README.md or NOTES.md names each of these gaps, and each was seen. The hotel is the ticket's, and A has checked in to 101 from March 1st to 3rd where a case names A.

1. **Guests can be refused a free, clean room next door, and the job list works against the remedy.** F books 102 and 103 from the 20th, and their door is opened as the jobs say. Rebooking A to 101 and 102 gets 409 `not_released`, and there's no job to lock that door. When a housekeeper locks it on request, the jobs to open it are listed again at once. If a colleague claims or does one first, the desk gets `door_claimed`, or `not_released` again. A door left open between two empty rooms also refuses A, with no job. The ticket lists no such refusal, and this is NOTES.md's open question. Should the desk be able to ask for a room to be made ready?
2. **A claimant isn't told when their job stops being safe.** Ana claims 101 to 102. A manager reports that side `locked`, the desk splits the party, and both halves check in. Ana then unlocks a door between strangers. Or, with her claim still standing, someone opens 102 to a stranger's 103, and her door then lets the stranger on into 101. Either way, the only sign is an `urgent` job to lock a door. A job that's done from an old list without a claim has no protection at all.
3. **A dismissed manager can keep full access.** They call `POST /accounts/1/token`, and their own token is then revoked. The token that they made still reads `/parties`, with the guests' names. Should revoking a manager's token end those that they handed out?
4. **A forgotten claim stops a check-out.** Ana claims 101 to 102, Bo reports both sides open, and the party checks in. Its check-out gets 409 `door_claimed` until Ana or a manager reports that side, and meanwhile no job or holdup shows the claim.
5. **A room is offered while guests who overstay are still in it.** Guests due out of 101 on January 3rd haven't checked out, and 101 is offered for the 9th with no warning. The other way round, a no-show who had 102 in January makes A's rebooking in March get `room_booked`, though `/vacancies` offers 102 for A's dates.
6. **Checking in the wrong party takes its room for all earlier time.** A party due in 101 on the 20th can be checked in today, and an entry for the 1st then gets `room_booked`. The only way back is to check it out, which deletes the booking.

Also, README.md says that a write with the same `Idempotency-Key` is only done once. By the server library's manual, a key is forgotten after a day. That wasn't tried.

## 2027-01-09, of 290a094
**No bug found.** The code is as it was for the review above, so this one looked where that didn't. Tried on the built program, with Postgres:
- 60 upgrades of databases that were filled at random by the builds of 9f76208 and 5eeac6d, with overlapping parties that had no departure. Every list read the same afterward, and tokens and idempotency keys still worked. README.md's steps gave those parties departures, and the listed jobs then released each in turn. The build of 5eeac6d refused to start again.
- 24 housekeepers working from their own lists and claiming doors, while six clerks changed the bookings, over two copies of the server. There were 27,592 requests, in hotels of 60 and 600 rooms, and no 5xx. None of the 555 claimed doors would have joined two parties when it came to be opened. Working without breaks, the slowest request took 12 s.
- The release build: README.md's commands, three copies starting at once on an empty database, a new ADMIN_TOKEN, and a dump and restore with a claim standing. The restored database had another time zone and date style, and gave the same answers.
- Times finer than a microsecond, a leap second, a change of clocks, offsets that reach years 0 and 10000, NULs in names, repeated fields and parameters, and huge numbers.
- A year of two-night stays in nearly every room. With 4,000 rooms and 719,000 bookings, the slowest request was `/vacancies`, at 3 s. With 7,000 rooms and 1.26 million it gets 507, even for one night. That's a limit to know of, but no real hotel is likely to be booked so far.

### For the owner to decide
Each of these was seen, and none is in the list above. In the first three, A has checked in to 101 from March 1st to 3rd, and has since added 102.

1. **A door that guests opened themselves is still taken to be locked.** The ticket has A open the door between 101 and 102, and nothing asks anyone to report that. Once A has checked out, B books 101 and C books 102. The only jobs are to clean, and then both can check in, with the door as A left it. The ticket's sixth case expects no job there, so this isn't counted as a bug. Should such a door have to be reported before either room is released again?
2. **A rebooking from an old copy takes a room from guests who are in it.** A second clerk, who read A before it added 102, lengthens its stay and sends `"rooms": ["101"]`. That gets 204, even with an `If-Match` header, and 102 is offered and can be sold for that night. Sending both rooms again gets 409 `not_released`, since 102 is now dirty. Should the desk have to say that it means to give up an occupied room?
3. **An urgent job can be on no housekeeper's list.** 103 has no housekeeper, and its side of the door to 102 is reported open. The job to lock it is only on `/jobs`. It isn't on the list of Ana, who has 102, and A's suite shows nothing.
4. **A report that's sent again after a day is done again.** This is the case that the review above left untried, and the key was aged in the database to try it. Ana reports a side `locked` with an `Idempotency-Key`, and it's later reported `open`. A repeat within the day changes nothing. After that it records the open side as `locked`, as it might from a phone that was off for the weekend. README.md gives no time limit for keys.
5. **An old copy that's left running during an upgrade can still sell a room twice.** After the new build had booked 301, a running copy of 5eeac6d entered a party there for the same night, with no departure. README.md doesn't say to stop the old copies first.
