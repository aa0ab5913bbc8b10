# Notes

## What must always hold
1. No suite is released, and nobody is checked in, until all its rooms are clean and joined, and every door that leads outside it is locked on both sides. A room that's added after check-in needn't be joined, but it too must be clean, with each of its doors out of the suite locked on both sides.
2. Rooms count as joined only through doors with both sides recorded open, however long the chain.
3. No job joins two different parties' rooms, whichever of the listed jobs are done, and in whatever order.
4. Nobody is released into a room that another party is still in. A departure time never frees a room by itself.
5. A job for an earlier arrival is never listed after one for a later arrival.
6. A suite that's held up always says why, and once its rooms are its own, doing the listed jobs releases it.
7. Once a token has been revoked or replaced, no write with it can begin, even one whose request was already on its way. So a token can't be used to undo its own revocation.
8. From a claim's success until it ends, the door's two rooms are held by the same party, whatever the desk does, even at the same instant.
9. Two parties that have departure times never have overlapping stays in one room, whatever the desk does, even at the same instant.
10. An offer's rooms connect and are free for the whole stay. If any `size` such rooms exist, there's an offer.
11. Once a checked-in party's rebooking succeeds, it holds every room that it asked for.
12. A rebooking that's refused changes nothing.
13. Guests only lose a room at check-out, or when the desk names it in `gives_up`.
14. Once guests leave a room, nobody is released on just one side of a door between it and their other rooms until both sides have since been reported locked.
15. Every urgent job is on someone's own list.

## Other rules
- A party's rooms must connect. The desk enters any other group as several parties.
- A stay runs from arrival up to, but not including, departure. A checked-in party's also covers all earlier time, and that of a party saved without a departure has no end.
- An entry or a rebooking is refused if it would overlap another party's stay in any room, even if it overlapped already. The refusal names the lowest such room, and the party in the way that's first in line for it.
- Parties that have booked the same room take turns, and the later one's suite says whom it's waiting for.
- A room is held by the party that's in it, or else by the earliest that's due. A tie goes to the party that was entered first.
- The clock changes nothing. A party may check in early, and one that overstays or never comes holds its rooms until the desk acts. Those rooms can still be offered and booked from its departure time.
- A release isn't final until check-in. A later report, or an earlier booking of one of its rooms, holds the suite up again.
- A report that joins two parties is accepted, since refusing it wouldn't shut the door. Both sides get a job to lock them.
- A side of a door that's shut but not locked is reported as `open`.
- A claim of a job that isn't listed gets `job_withdrawn`, even from its own claimant, whose claim still stands. They end it by reporting that side `locked`.
- A claim keeps the rooms that its party holds at the time of each change, including any that it has gained since. A room that it has booked but is still waiting for can be given up.
- A party may check in while a claim stands, but can't then check out or give up a room until the claim ends.
- A change that the desk would be refused anyway gets that refusal. The last five are `checked_in`, `room_in_use`, `room_booked`, `not_released` for an added room, and then `door_claimed`.
- The desk's `door_claimed` gives the claimant's name and id, and if several claims stand in the way, it names the first by room. A housekeeper's gives only the id, and accounts are otherwise for managers alone.
- A party's doors get no job to open them while a door out of its rooms has both sides open, or if their rooms are already joined another way.
- There's no job to clean an occupied room, to open a door for guests who have checked in, or to lock a door between two rooms that nobody holds.
- A job belongs to the housekeeper of the room that it's done in. If the room has none, it's only on the whole list, unless it's urgent. Any housekeeper may report on any room.
- One arrival's jobs go lock, clean, open. Parties that arrive together are served in the order that they were entered.
- A room is dirty when it's added, at check-in and check-out, and when guests who have checked in take it or give it up.
- A party that has checked in can lengthen or shorten its stay, and add and give up rooms, so long as it keeps one that it has. It can't be canceled. Checking out deletes the party.
- Each item in `gives_up` has to be written as a room's number, but there needn't be such a room.
- A door between a room that guests give up and one that they add in the same rebooking isn't recorded open, since they never had both.
- A room that guests add is occupied at once, and is booked for their whole stay, which covers all earlier time. A party that has booked it for later keeps that booking, and waits.
- Only the rooms that guests add have to be ready, and not those that they keep. A door to a room that they give up in the same rebooking leads out of the suite. The refusal names the lowest room that isn't ready, and says that it's dirty, or else which door is unlocked.
- Each group of free, connecting rooms that's large enough gives one offer, smallest group first. Cleaning, door positions and claims don't matter, so entering an offer can still get `door_claimed`.
- The rooms due out are those of checked-in parties that have a departure time, in the order that the next parties arrive.
- The lowest room is the first in `GET /rooms`, which compares numbers as text, so 1000 is lower than 201.
- Housekeepers see a party's id, and never its name.
- A room can't be removed while it has a door or a booking, nor a door while one party has booked both of its rooms. Two rooms have at most one door between them.
- A room's number is 1 to 20 digits, capitals or hyphens, and a name is 1 to 200 characters.
- A name can't have a NUL or be blank, which includes one of only Unicode's other spaces, such as the no-break and zero-width ones. Any other is saved as it's sent.
- The limits on names and times only apply to what's being saved. Whatever is already saved still shows, and `/vacancies` and `/departures` can be asked about any time.
- Revoking a token ends only that token. Those that a dismissed manager handed out keep working, including one for the admin's account, which also outlasts a change of ADMIN_TOKEN. A housekeeper keeps their rooms until a manager reassigns them by hand, and until then even those rooms' urgent jobs are only on that account's list and `/jobs`.
- ADMIN_TOKEN can only be revoked by changing that setting. Revoking the admin account's token succeeds, but only ends one that was issued for it.
