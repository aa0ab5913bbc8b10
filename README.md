# Connecting Room Turnover
An HTTP service for one hotel, which keeps its data in Postgres. It follows the connecting doors between rooms, tells each housekeeper what to clean, lock and open, and tells the front desk what still holds up each party's suite. NOTES.md has its rules, and the questions that SPEC.md leaves open.

## Running it
It needs Postgres 14 or later. `stet release` builds it into out/, to run on the database that DATABASE_URL names. It listens on HOST and PORT, which are 127.0.0.1 and 8080 by default, and HOSTS lists the names that it answers to. To try it on a development database:

    export ADMIN_TOKEN=$(openssl rand -hex 16)   # the first manager's token
    stet run &

Once it's listening, give Ana three rooms that were one suite yesterday, and book two of them:

    api() { curl -s -w '\n' -X "$1" "127.0.0.1:8080$2" -H "Authorization: Bearer $TOKEN" ${3:+--json} ${3:+"$3"}; }
    TOKEN=$ADMIN_TOKEN
    api POST /accounts '{"name": "Ana", "role": "housekeeper"}'
    ANA=$(api POST /accounts/2/token | jq -r .token)
    for room in 101 102 103; do api PUT /rooms/$room '{"housekeeper": 2}'; done
    api POST /rooms/101/doors '{"to": "102", "this_side": "open", "other_side": "open"}'
    api POST /rooms/102/doors '{"to": "103", "this_side": "open", "other_side": "open"}'
    api POST /parties '{"name": "Okafor", "rooms": ["101", "102"],
      "arrives_at": "2027-03-01T15:00:00Z", "departs_at": "2027-03-03T11:00:00Z"}'
    api GET /suites/1

The suite is `held_up`, and its `holdups` say why:

    [{"reason":"dirty","room":"101"},{"reason":"dirty","room":"102"},{"reason":"open_door","room":"102","leads_to":"103"}]

Ana works through her list, and the party can check in:

    TOKEN=$ANA
    api GET /jobs/mine
    api PUT /rooms/102/doors/103 '{"position": "locked"}'
    api PUT /rooms/103/doors/102 '{"position": "locked"}'
    for room in 101 102; do api PUT /rooms/$room/cleaning '{"is_clean": true}'; done
    TOKEN=$ADMIN_TOKEN
    api POST /parties/1/check-in

## Routes
An account's role is `housekeeper`, `front_desk` or `manager`. A manager may use every route.

| Who | Route | What it does |
|-|-|-|
| All staff | `GET /jobs/mine`, `GET /jobs` | Lists the caller's jobs, or everyone's, in the order to do them |
| | `GET /suites`, `GET /suites/:party` | Says if a suite is `held_up`, `released` or `checked_in`, and what holds it up |
| | `GET /departures?until=…` | Lists the occupied rooms that are due out by then, and who needs each next |
| | `GET /spaces` | Groups the rooms that open doors really join |
| | `GET /rooms`, `GET /rooms/:room/doors` | Shows what was last recorded, and `claimed_by` if a door's `this_side` is claimed |
| Housekeepers | `PUT /rooms/:room/cleaning` | Reports a room clean or dirty |
| | `POST /rooms/:room/doors/:neighbor/claim` | Claims the job to open that room's side of a door |
| | `PUT /rooms/:room/doors/:neighbor` | Reports that room's side of a door `open` or `locked` |
| Front desk | `GET`, `POST /parties` | Lists parties, or enters one |
| | `GET /vacancies?size=…&arrives_at=…&departs_at=…` | Offers connecting rooms that are free for that stay |
| | `GET`, `PUT`, `DELETE /parties/:id` | Shows, rebooks or cancels a party |
| | `POST /parties/:id/check-in`, `…/check-out` | Checks a party in, if its suite is released, or out |
| Managers | `PUT`, `DELETE /rooms/:room` | Adds or reassigns a room, or removes it |
| | `POST /rooms/:room/doors`, `DELETE …/doors/:neighbor` | Adds or removes a door |
| | `GET`, `POST /accounts` | Lists accounts, or adds one |
| | `POST`, `DELETE /accounts/:id/token` | Replaces or revokes an account's token |
| Anyone | `GET /healthz` | Says if the server is up, without asking the database |

A job's `action` is `lock`, `clean` or `open`, and it leaves the list when its result is reported. The `kind` of its `purpose` sets its place: `urgent` if it locks either side of a door out of an occupied room, then `arrival` by the time of the arrival that waits for it, and then `routine`. `/jobs/mine` has the jobs in the caller's rooms, and whatever their role, each `urgent` job in a room with no housekeeper.

A holdup's `reason` is `occupied` or `reserved` (another party is in the room, or is due there first, and the holdup gives its `departs_at`), `dirty`, `open_door` or `unlocked_door` (a door out of the suite has both sides open, or just one), or `not_joined`.

Accounts, rooms, parties and suites come in pages, so pass a reply's `next` as `?after=`.

A write that's sent again with the same `Idempotency-Key` header **within a day** is only done once, apart from replacing a token and claiming a job, which are answered afresh. After 24 hours the key is forgotten, and a repeat is done again, so an old report could record an open door as locked. **A client must drop a report that's a day old, and have the door looked at again.** The same goes for a report of cleaning.

## Stays
A party needs an `arrives_at` and a later `departs_at`, both in the years 1 to 9999 in UTC, and it and its suite show them. Its stay runs up to its departure but doesn't include it, and once it has checked in, covers all earlier time too. An entry or a rebooking that would overlap another party's stay gets 409 `room_booked`, and the message names the room and that party's id. The clock changes nothing, so guests who overstay and no-shows hold their rooms until the desk acts.

To find rooms, ask `/vacancies`. Free rooms that connect through free rooms form a group, and each group of at least `size` gives one offer, smallest group first. Its `among` is the whole group, and its `rooms` start from the lowest and keep adding the lowest that's next door. An offer holds nothing, so enter the party to get the rooms. In a query, write a time zone's `+` as `%2B`.

    api GET '/vacancies?size=2&arrives_at=2027-03-03T15:00:00Z&departs_at=2027-03-04T11:00:00Z'
    {"vacancies":[{"rooms":["101","102"],"among":["101","102","103"]}]}

To see a turnover coming, ask `/departures`. It lists each room of a checked-in party that's due to leave at or before `until`, with the `party`, its `departs_at` and any `housekeeper`. If another party would then hold the room, `next` gives its `party`, `arrives_at` and `rooms`. The earliest next arrival comes first and rooms with none come last, and ties go to the earlier departure and then the lowest room. The job to clean a room is still only listed at check-out.

**A party that was saved before stays had an end** shows no `departs_at`, and its stay has no end until it's rebooked with one. So its rooms can't be booked for any time after it arrives. Such parties may already overlap, and then take turns. To give them departures, start with the first in each room, and end its stay by the time that the next is due. If two are due at the same time, move or cancel one.

## Taking the room next door
To give guests who have checked in another room, rebook them with all the rooms that they should have. They may give some up at the same time, as below.

    api PUT /parties/1 '{"name": "Okafor", "rooms": ["101", "102", "103"],
      "arrives_at": "2027-03-01T15:00:00Z", "departs_at": "2027-03-03T11:00:00Z"}'

An added room is occupied and dirty from that moment, and is booked for their whole stay. A party that has booked it for later waits for it. The guests open the doors between their rooms themselves, so there's no job to open or lock those while they have both rooms.

**An added room has to be clean, with each of its doors out of the suite locked on both sides.** Otherwise the rebooking gets 409 `not_released`, and the message names the room or the door. So in the example above, Ana has to clean 103 first. A door that nobody is waiting for has no job to lock it, so ask a housekeeper.

## Leaving a room
**To take a room from guests who have checked in, leave it out of `rooms` and list it in `gives_up`.** If it isn't listed, the rebooking gets 409 `room_in_use`, and the message names the lowest such room. They may have added it since the party was read, so read it again. A rebooking that keeps none of their rooms gets 409 `checked_in`.

    api PUT /parties/1 '{"name": "Okafor", "rooms": ["102", "103"], "gives_up": ["101"],
      "arrives_at": "2027-03-01T15:00:00Z", "departs_at": "2027-03-03T11:00:00Z"}'

Listing a room that the party isn't leaving has no effect. A party that hasn't checked in needs no `gives_up`, and an entry doesn't take it.

Nobody knows how guests left their doors. So when they leave a room, by checking out or giving it up, each door between it and another room that they had is recorded `open` on both sides. Jobs, spaces and holdups follow as from a report, and no other door changes. **Such a door may really be locked until someone reports it, even in a suite that's shown as joined.**

## Opening a door
A list can go out of date, so **claim an `open` job at the door, and unlock it only if that gets 204.** Then report it. For a job to open 101's side of the door to 102:

    api POST /rooms/101/doors/102/claim
    api PUT /rooms/101/doors/102 '{"position": "open"}'

The claim gets 409 `job_withdrawn` if the job isn't on `/jobs` at that moment, or else 409 `door_claimed` if someone else has it. Repeating your own claim succeeds while the job is listed.

While a claim stands, the job's party keeps every room that it holds. Entering, rebooking, canceling or checking out any party gets 409 `door_claimed` if it would take one away, and the message gives the claimed side's room and the claimant's name and account id. Claims change no job, space or holdup.

A claim ends only when its claimant or a manager reports that side, as `open` or `locked`. Nothing tells a claimant that a manager has ended theirs, so speak to them first. Reports need no claim, since they record facts, but **a door that's opened without a claim isn't covered,** and may join two parties.

## What's proved, and what's tested
Proved, for any hotel as it was read from the database:
- **Release.** A party that hasn't checked in is shown as released, and can check in, exactly when it holds all its rooms, they're clean and joined, and every door out of them is locked on both sides. Nobody can then walk in from another room, and none of those rooms is released to another party.
- **Holdups.** A suite that's held up says why. Each holdup is true, and none is left out.
- **Spaces.** A door with either side locked isn't passable. Each room is in one space, with just the rooms that a guest could walk to from it.
- **Jobs.** `/jobs` lists exactly the jobs that are due by the rules in NOTES.md, each with its purpose and its room's housekeeper, in the order given under Routes. `/jobs/mine` lists exactly the caller's and the urgent ones that have no housekeeper, in that order too. So every urgent job is on some account's own list, though that account may have no working token.
- **Earlier arrivals first.** A job that a suite is waiting for is never listed after one for a later arrival. No job names a party whose suite is ready.
- **The jobs are enough.** Once a party holds all its rooms, and they connect, doing one whole list and then the next releases its suite, if nothing else changes meanwhile.
- **No job joins two parties.** Whichever jobs on one list are done, they make no new way from one party's room to another's, **if nothing else changes meanwhile.** If a side of a door between two parties is opened anyway, there's a job to lock it, ahead of routine work, and neither suite is released while it's open.
- **Claiming a door.** A claim only succeeds if its job is due, so the door's two rooms are then one party's. While it stands, the desk can't take a room from that party, but only part of that is proved: the check objects exactly when a change would take one. That the desk's changes are put to that check, and are undone if it objects, is only tested. A claim doesn't stop someone from opening another of the party's doors to a stranger.
- **Bookings.** Entering or rebooking a party books it each room that the desk asked for and it didn't have, and no other. It's refused unless the rooms asked for connect, and unless guests who have checked in keep one of theirs. Dropping the rooms that a party gives up is only tested.
- **Guests keep their rooms.** A rebooking takes no room from guests who have checked in unless `gives_up` lists it, and they can't be canceled. That a listed room can be given up is only tested.
- **Added rooms.** Guests who have checked in only get a room that's clean, has no other party checked in to it, and has each door out of their new suite locked on both sides. If no open door leads out of the suite from the rooms that they keep, no stranger can walk into any of it. That the added rooms are then theirs, and dirty, is only tested.
- **Stays.** An entry or a rebooking is refused if its stay overlaps another party's in any of its rooms. Two stays count as overlapping exactly when some moment is in both. Checking in the party that's first due in a room makes no new overlap there.
- **Offers.** An offer has exactly `size` rooms, which connect and are free for the whole stay. Its `among` is their whole group, and smaller groups come first. If any `size` free rooms connect, there's an offer from their group. Which of a group's rooms are picked, and the order of ties and of the rooms in a list, are only tested.
- **Rooms due out.** `/departures` lists exactly the rooms whose guests have checked in and are due to leave by `until`, each with that party, its departure and the room's housekeeper, in the order given under Stays. Finding each room's `next` is only tested.

Proved of every route: before it writes, it confirms its caller's token in the same transaction. That covers the four library calls that the program writes with, which src/main.stet lists.

Where the proofs stop:
- They can't see what SQL does. They take on trust which rooms, doors, bookings and party were read, which party holds each room, and what's saved. A new route that wrote to the tables with its own SQL wouldn't be covered.
- They end at the value that a handler returns, before it's written as JSON. They don't rule out a request that's refused, panics or never finishes. A refusal's code, and the room, door or party that its message names, are only tested.
- They share a few one-line lookups with the code, such as `Hotel.side` and `Hotel.holder`. The tests' model, below, doesn't.

Checked by the database on every write: no room has two parties checked in, a departure is later than its arrival, two parties that have departures never overlap in a room, every door has two sides, and a claimed door's two rooms are held by one party.

Only tested:
- Reading and saving the data, which includes choosing each room's holder, making rooms dirty, and accepting valid requests. src/days.tests plays generated days in a hotel of five rooms, with every kind of change to rooms, doors, claims and parties, and with parties that have no departure. It compares each refusal and offer with a plain model's, and after each step the suites, holdups, spaces, doors, claims, departures and job lists.
- That the doors that guests leave are recorded open. The generated days also check that nobody is released or let in beside a door that guests could have moved since its last report.
- That a rebooking that's refused changes nothing, and the order of its refusals.
- That the clock frees no room, and that a database from before stays had an end still opens.
- That a suite's rooms are loaded along with all their neighbors. It's proved that those give the same verdict as the whole hotel.
- That a job has one claimant, that a listed job can be claimed, and what ends a claim.
- That no job, holdup, offer or room due out is listed twice, and that a door inside a booked suite can't be removed.
- That a blank name, a name with a NUL and a time that's out of range get 400 with their `field`, and that any that were already saved still show.
- Roles, that the desk is told the right claimant's name, and that nothing a housekeeper is sent depends on a guest's name.
- That confirming a token refuses one that has been revoked or replaced. A write that has already been confirmed may still finish, and counts as having come first.
- Retries and how long their keys last, callers who race, and that generated requests never get a 500.
