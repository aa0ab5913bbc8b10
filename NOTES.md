# Notes

## Open questions
- **Does "no job ever joins two parties" cover a list that has gone out of date?** Not today, since the service can't recall a list that has been fetched. If the desk then splits a party in two, or gives one of its rooms to an earlier arrival such as a walk-in, the old jobs to open the door between them would join them, even after guests have checked in. Those reports are treated like any other open door between two parties (below). Fetching the list again before opening a door narrows the gap. To close it, a housekeeper would have to claim a door job, and rebookings and check-ins of those rooms would wait for it.

## What must always hold
1. No suite is released, and nobody is checked in, until all its rooms are clean and joined, and every door that leads outside it is locked on both sides.
2. Rooms count as joined only through doors with both sides open, however long the chain.
3. No job joins two different parties' rooms, whichever of the listed jobs are done, and in whatever order.
4. Nobody is given a room that another party is still in.
5. A job for an earlier arrival is never listed after one for a later arrival.
6. A suite that's held up always says why, and once its rooms are its own, doing the listed jobs releases it.
7. Once a token has been revoked or replaced, no write with it can begin, even one whose request was already on its way. So a token can't be used to undo its own revocation.

## Other rules
- A party's rooms must connect. The desk enters any other group as several parties.
- For now, parties may book the same room. They take turns, and the later one's suite says whom it's waiting for.
- A room is held by the party that's in it, or else by the earliest that's due. A tie goes to the party that was entered first.
- The clock changes nothing. A party may check in early, and one that never comes holds its rooms until the desk cancels or rebooks it.
- A release isn't final until check-in. A later report, or an earlier booking of one of its rooms, holds the suite up again.
- A report that joins two parties is accepted, since refusing it wouldn't shut the door. Both sides get a job to lock them.
- A side of a door that's shut but not locked is reported as `open`.
- A party's doors get no job to open them while a door out of its rooms has both sides open, or if their rooms are already joined another way.
- There's no job to clean an occupied room, to open a door for guests who have checked in, or to lock a door between two rooms that nobody holds.
- A job belongs to the housekeeper of the room that it's done in. If the room has none, it's only on the whole list. Any housekeeper may report on any room.
- One arrival's jobs go lock, clean, open. Parties that arrive together are served in the order that they were entered.
- A room is dirty when it's added, and at check-in and check-out.
- A party that has checked in can give up rooms, which become dirty, but can't add any or be canceled. Checking out deletes the party.
- Housekeepers see a party's id, and never its name.
- A room can't be removed while it has a door or a booking, nor a door while one party has booked both of its rooms. Two rooms have at most one door between them.
- A room's number is 1 to 20 digits, capitals or hyphens, and a name is 1 to 200 characters.
- Revoking a token ends only that token. Those that a dismissed manager handed out keep working, including one for the admin's account, which also outlasts a change of ADMIN_TOKEN. A housekeeper keeps their rooms until a manager reassigns them by hand.
- ADMIN_TOKEN can only be revoked by changing that setting. Revoking the admin account's token succeeds, but only ends one that was issued for it.
