# Notes

## What must always hold
1. No suite is released, and nobody is checked in, until all its rooms are clean and joined, and every door that leads outside it is locked on both sides. A room that's added after check-in needn't be joined, but it too must be clean, with each of its doors out of the suite locked on both sides.
2. Rooms count as joined only through doors with both sides recorded open, however long the chain.
3. No job joins two different parties' rooms, whichever of the listed jobs are done, and in whatever order.
4. Nobody is released into a room that another party is still in. A departure time never frees a room by itself.
5. A job for an earlier arrival is never listed after one for a later arrival.
6. A suite that's held up always says why, and once its rooms are its own, doing the listed jobs releases it.
7. Once a token has been revoked or replaced, no write with it can begin, even one whose request was already on its way. So a token can't be used to undo its own revocation.
8. From a claim's success until it ends, the door's two rooms are held by the same party, whatever the desk does, even at the same instant.
9. Two parties that have departure times never have overlapping stays in one room, whatever the desk does, even at the same instant.
10. An offer's rooms connect and are free for the whole stay. If any `size` such rooms exist, there's an offer.
11. Once a checked-in party's rebooking succeeds, it holds every room that it asked for.
12. A rebooking that's refused changes nothing.
13. Guests only lose a room at check-out, or when the desk names it in `gives_up`.
14. Once guests leave a room, nobody is released on just one side of a door between it and their other rooms until both sides have since been reported locked.
15. Every urgent job is on someone's own list.

## Other rules
README.md gives the main rules. These are the ones that it leaves out.

- **Which jobs are due.** A dirty room has a job to clean it, unless it's occupied. An open side has a job to lock it, unless one party holds both rooms or nobody holds either. A locked side between two rooms that one party holds has a job to open it, unless that party has checked in, a door out of its rooms has both sides open, or the two rooms are already joined another way.
- **The order of jobs.** One arrival's jobs go lock, clean, open. Parties that arrive together are served in the order that they were entered.
- **What a claim keeps.** It keeps the rooms that its party holds at the time of each change, including any that it has gained since. So the party may check in, or drop a room that it's still waiting for, but can't check out or give up a room that it holds.
- **Refusals over a claim.** Repeating your own claim succeeds while the job is listed. After that it gets `job_withdrawn`, and still stands until it's ended. The desk's `door_claimed` gives the room and the claimant's name and id, for the first claim by room that's in the way. A housekeeper's gives only the id.
- **The order of the desk's refusals.** A request that's wrong in several ways gets any 400 or 404 first, and then `checked_in`, `room_in_use`, `room_booked`, `not_released` for an added room, and `door_claimed`, in that order.
- **What a refusal names.** `room_in_use`, `room_booked` and an added room's `not_released` name the lowest room that's at fault. `room_booked` adds the id of the party in the way that's first in line there. `not_released` says that the room is dirty, or else which door is unlocked. The lowest room is the first in `GET /rooms`, which compares numbers as text, so 1000 is lower than 201.
- **Overlaps.** A rebooking is refused for an overlap even if the two stays overlapped already.
- **Added rooms.** A room that guests add is booked for their whole stay, and a party that has booked it for later keeps that booking and waits. The rooms that they keep needn't be ready. A door from an added room to one that they give up in the same rebooking leads out of the suite, and isn't recorded open, since they never had both.
- **`gives_up`.** It can't be null, and each item has to be written as a room's number. Listing a room that the party isn't leaving, or that doesn't exist, has no effect. A party that hasn't checked in needs no `gives_up`, and an entry doesn't take it.
- **Offers.** A room is free whatever its cleaning, its doors' positions or its claims, so entering an offer can still get `door_claimed`.
- **Removing.** A room can't be removed while it has a door or a booking, nor a door while one party has booked both of its rooms.
- **Rooms.** A room's number is 1 to 20 digits, capitals or hyphens. Two rooms have at most one door between them.
- **Names and times.** A name is 1 to 200 characters, and is saved as it's sent. It can't have a NUL or be blank, which includes one of only Unicode's other spaces, such as the no-break and zero-width ones. A stay's times are in the years 1 to 9999 in UTC. These limits only apply to what's being saved, so older rows still show, and `/vacancies` and `/departures` can be asked about any time. A field that's bad or unknown gets 400, which names the `field`.
