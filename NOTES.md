# Notes

## Open questions
- **Does a door with only one side open hold up a suite?** Not today: the spec says that it isn't passable, so it isn't an open door. Its open side still gets a job to lock it, after the jobs that release arrivals. Until then, a guest behind the locked side could unlock it and walk through. If that matters, release should wait for both sides.
- **What if a housekeeper reports a door open between two parties?** The report is accepted, since refusing it wouldn't shut the door, and both sides get a job to lock them. If guests are in either room, those jobs go ahead of every arrival's.
- **Can two parties book the same room?** Yes. The spec gives no departure times, so the service can't tell a double booking from the next night's. The parties take turns, and the later one's suite says whom it's waiting for.
- **Can a party have rooms that don't connect?** No, since its suite could never be joined. The desk enters such a group as several parties.

## What must always hold
1. No suite is released, and nobody is checked in, until all its rooms are clean and joined and no open door leads outside it.
2. Rooms count as joined only through doors with both sides open, however long the chain.
3. No job joins two different parties' rooms, whichever of the listed jobs are done, and in whatever order.
4. Nobody is given a room that another party is still in.
5. A job for an earlier arrival is never listed after one for a later arrival.
6. A suite that's held up always says why, and once its rooms are its own, doing the listed jobs releases it.
