# Connecting Room Turnover
Some hotel rooms join through inner doors, so yesterday's family suite may be three separate bookings today. This HTTP service follows those doors for one hotel. It tells each housekeeper what to clean, lock and open, and it tells the front desk what still holds up each party's rooms. Its data is in Postgres.

Read [Limits that a hotel must know](#limits-that-a-hotel-must-know) before you rely on it. NOTES.md has the rules that must always hold, and the details that this page leaves out.

## Doors, parties and suites
**A connecting door has two sides,** one in each room, and each side is `open` or `locked`. A side that's shut but not locked counts as open. A guest can only walk through if both sides are open, and the rooms are then *joined*. But guests can unlock their own side, so it takes both sides locked to keep strangers apart.

**A party** is a group of guests who book rooms for one stay. Its rooms, even if there's just one, are its **suite**, and they have to connect by doors. The desk enters any other group as several parties.

**A party holds a room** if it has checked in to it, or if nobody has and it's the first that's due there. A tie goes to the party that was entered first. Any others that have booked the room wait their turn.

**A suite is released** when its party holds all its rooms, they're clean and joined, and every door out of them is locked on both sides. Only then can the party check in. Until it does, a new report or an earlier booking can hold the suite up again. A room is dirty when it's added to the hotel, and each time that guests move in or out.

**A job** is to clean one room, or to lock or open one side of a door. It leaves the list when a housekeeper reports its result.

## Turning a suite over
The service needs Postgres 14 or later, and these examples need curl and jq. Run them in order, in one shell, on an empty database. The lines that start with `#` show what's printed.

Start the service on a development database, and wait until it's listening:

    export ADMIN_TOKEN=$(openssl rand -hex 16)
    stet run &

ADMIN_TOKEN is the first manager's token. Use it to give Ana three rooms in a row, of which 102 and 103 were one suite yesterday. Then book 101 and 102 for a party.

    api() { curl -s -w '\n' -X "$1" "127.0.0.1:8080$2" -H "Authorization: Bearer $TOKEN" ${3:+--json} ${3:+"$3"}; }
    TOKEN=$ADMIN_TOKEN
    api POST /accounts '{"name": "Ana", "role": "housekeeper"}'
    # {"id":2}
    ANA=$(api POST /accounts/2/token | jq -r .token)
    for room in 101 102 103; do api PUT /rooms/$room '{"housekeeper": 2}'; done
    api POST /rooms/101/doors '{"to": "102", "this_side": "locked", "other_side": "locked"}'
    api POST /rooms/102/doors '{"to": "103", "this_side": "open", "other_side": "open"}'
    api POST /parties '{"name": "Okafor", "rooms": ["101", "102"],
      "arrives_at": "2027-03-01T15:00:00Z", "departs_at": "2027-03-03T11:00:00Z"}'
    # {"id":1}

The suite is held up, and it says why.

    api GET /suites/1 | jq -c '.status, .holdups[]'
    # "held_up"
    # {"reason":"dirty","room":"101"}
    # {"reason":"dirty","room":"102"}
    # {"reason":"open_door","room":"102","leads_to":"103"}
    # {"reason":"not_joined","parts":[["101"],["102"]]}

Ana works through her list, and reports each job once it's done.

    TOKEN=$ANA
    api GET /jobs/mine | jq -c '.jobs[] | {action, room, door_to}'
    # {"action":"lock","room":"102","door_to":"103"}
    # {"action":"lock","room":"103","door_to":"102"}
    # {"action":"clean","room":"101","door_to":null}
    # {"action":"clean","room":"102","door_to":null}
    # {"action":"clean","room":"103","door_to":null}
    api PUT /rooms/102/doors/103 '{"position": "locked"}'
    api PUT /rooms/103/doors/102 '{"position": "locked"}'
    for room in 101 102 103; do api PUT /rooms/$room/cleaning '{"is_clean": true}'; done

Now that no open door leads out of the suite, she's told to open the one inside it. A list can go out of date, so **she claims each `open` job at the door, and only unlocks that side if the claim gets 204.** The claim stops the desk from putting a stranger behind the door.

    api GET /jobs/mine | jq -c '.jobs[] | {action, room, door_to}'
    # {"action":"open","room":"101","door_to":"102"}
    # {"action":"open","room":"102","door_to":"101"}
    api POST /rooms/101/doors/102/claim
    api PUT /rooms/101/doors/102 '{"position": "open"}'
    api POST /rooms/102/doors/101/claim
    api PUT /rooms/102/doors/101 '{"position": "open"}'

The suite is released, so the party can check in.

    TOKEN=$ADMIN_TOKEN
    api GET /suites/1 | jq -c .status
    # "released"
    api POST /parties/1/check-in

For a real hotel, `stet release` builds the service into out/, to run on the database that DATABASE_URL names. It listens on HOST and PORT, which are 127.0.0.1 and 8080 by default, and HOSTS lists the names that it answers to.

## The housekeepers' work
Jobs are listed in the order to do them, which the `kind` of their `purpose` sets. An `urgent` job locks either side of a door out of an occupied room, and comes first. Next are the `arrival` jobs, by the time of the arrival that waits for them, and then the `routine` ones. A job belongs to the housekeeper of the room that it's done in. `/jobs/mine` has the caller's jobs and, whatever their role, each urgent job in a room with no housekeeper.

Any housekeeper may claim a job or make a report in any room. A report records a fact, so it needs no claim, and it's accepted even if it joins two parties.

A claim gets 409 `job_withdrawn` if the job isn't on `/jobs` at that moment, or else 409 `door_claimed` if someone else has it. It ends only when its claimant or a manager reports that side, as `open` or `locked`. Until then, the job's party keeps every room that it holds, and any change by the desk that would take one away gets 409 `door_claimed`.

## The front desk's work
**A stay** runs from `arrives_at` up to a later `departs_at`, but doesn't include that. A party may check in early, and its stay then covers all earlier time too. An entry or a rebooking that would overlap another party's stay gets 409 `room_booked`.

**To find rooms,** ask `/vacancies`. Free rooms that connect through free rooms form a group, and each group of at least `size` gives one offer, smallest group first. An offer's `among` is the whole group, and its `rooms` start from the lowest and keep adding the lowest that's next door. An offer reserves nothing. In a query, write a time zone's `+` as `%2B`.

    api GET '/vacancies?size=2&arrives_at=2027-03-03T15:00:00Z&departs_at=2027-03-04T11:00:00Z'
    # {"vacancies":[{"rooms":["101","102"],"among":["101","102","103"]}]}

**To change a party's times or rooms,** rebook it with all the rooms that it should have. Guests who have checked in have to keep one of theirs, and can't be canceled, so either mistake gets 409 `checked_in`. They can only add a room that's clean and has each door out of the new suite locked on both sides, or the rebooking gets 409 `not_released`. The room is theirs at once, and they open the doors between their rooms themselves.

    api PUT /parties/1 '{"name": "Okafor", "rooms": ["101", "102", "103"],
      "arrives_at": "2027-03-01T15:00:00Z", "departs_at": "2027-03-03T11:00:00Z"}'

**To take a room from guests who have checked in,** leave it out of `rooms` and list it in `gives_up`. If it isn't listed, the rebooking gets 409 `room_in_use`. They may have added it since the party was read, so read the party again.

    api PUT /parties/1 '{"name": "Okafor", "rooms": ["102", "103"], "gives_up": ["101"],
      "arrives_at": "2027-03-01T15:00:00Z", "departs_at": "2027-03-03T11:00:00Z"}'

**To see a turnover coming,** ask `/departures`. It lists each room whose guests have checked in and are due to leave at or before `until`. If another party would then hold the room, `next` gives its `party`, `arrives_at` and `rooms`. The earliest next arrival comes first and rooms with none come last. Ties go to the earlier departure, and then to the lowest room.

    api GET '/departures?until=2027-03-03T12:00:00Z' | jq -c '.departures[]'
    # {"room":"102","party":1,"departs_at":"2027-03-03T11:00:00.000Z","housekeeper":2}
    # {"room":"103","party":1,"departs_at":"2027-03-03T11:00:00.000Z","housekeeper":2}

**When guests leave a room,** by checking out or giving it up, nobody knows how they left its doors. So each door between it and another room that they had is recorded `open` on both sides.

    api POST /parties/1/check-out
    api GET /spaces
    # {"spaces":[["101","102","103"]]}

## Routes
An account's role is `housekeeper`, `front_desk` or `manager`. A manager may use every route. Housekeepers see a party's id, and never its name.

| Who | Route | What it does |
|-|-|-|
| All staff | `GET /jobs/mine`, `GET /jobs` | Lists the caller's jobs, or everyone's |
| | `GET /suites`, `GET /suites/:party` | Says if a suite is `held_up`, `released` or `checked_in`, and what holds it up |
| | `GET /departures?until=…` | Lists the occupied rooms that are due out by then, and who needs each next |
| | `GET /spaces` | Groups the rooms that open doors join |
| | `GET /rooms`, `GET /rooms/:room/doors` | Shows what was last recorded, and `claimed_by` if a door's `this_side` is claimed |
| Housekeepers | `PUT /rooms/:room/cleaning` | Reports a room clean or dirty |
| | `POST /rooms/:room/doors/:neighbor/claim` | Claims the job to open that room's side of a door |
| | `PUT /rooms/:room/doors/:neighbor` | Reports that room's side of a door `open` or `locked` |
| Front desk | `GET`, `POST /parties` | Lists parties, or enters one |
| | `GET /vacancies?size=…&arrives_at=…&departs_at=…` | Offers connecting rooms that are free for that stay |
| | `GET`, `PUT`, `DELETE /parties/:id` | Shows, rebooks or cancels a party |
| | `POST /parties/:id/check-in`, `…/check-out` | Checks a party in or out |
| Managers | `PUT`, `DELETE /rooms/:room` | Adds or reassigns a room, or removes it |
| | `POST /rooms/:room/doors`, `DELETE …/doors/:neighbor` | Adds or removes a door |
| | `GET`, `POST /accounts` | Lists accounts, or adds one |
| | `POST`, `DELETE /accounts/:id/token` | Replaces or revokes an account's token |
| Anyone | `GET /healthz` | Says if the server is up, without asking the database |

A holdup's `reason` is `occupied` if another party is in the room, or `reserved` if one is due there first, and both give that party and its `departs_at`. It's `open_door` if a door out of the suite has both sides open, and `unlocked_door` if it has just one. The other reasons are `dirty` and `not_joined`.

Accounts, rooms, parties and suites come in pages, so pass a reply's `next` as `?after=`.

A write that's sent again within a day, with the same `Idempotency-Key` header, is only done once. Replacing a token and claiming a job are the exceptions, and are answered afresh.

## Limits that a hotel must know
**Doors**
- A door that's opened without a claim may join two parties. Nor does a claim stop someone from opening another of the party's doors to a stranger.
- Nothing tells a claimant that a manager has ended their claim, so speak to them first. A claim that's forgotten stops its party's check-out.
- A door that guests left may really be locked until someone reports it, even in a suite that's shown as joined.
- A door between two rooms that nobody holds has no job to lock it. If it keeps guests from adding one of those rooms, ask a housekeeper.
- An `Idempotency-Key` is forgotten after 24 hours, so a late repeat could record an open door as locked. A client must drop a report that's a day old, and have the door or the room looked at again.

**Stays**
- A check-in can't be undone, except by checking out, which deletes the party.
- The clock changes nothing. Guests who overstay, and parties that never come, hold their rooms until the desk acts. Those rooms can still be offered and booked from their departure time.
- `/vacancies` reads every booking. It was seen to take 3 s with 719,000 of them, and to get 507 with 1.26 million.

**Staff**
- Reassign a housekeeper's rooms when you revoke their token. Until then, even their urgent jobs are only on that account's list and `/jobs`.
- Revoking a token ends only that token. Any that a dismissed manager handed out keep working, including one for the admin's account, which also outlasts a change of ADMIN_TOKEN.
- ADMIN_TOKEN can only be revoked by changing that setting. Revoking the admin account's token just ends one that was issued for it.

**Upgrades**
- Stop older copies before an upgrade, since one that's left running can sell a room twice. Afterward, have the doors that earlier guests left looked at once.
- A party that was saved before stays had an end shows no `departs_at`. Its rooms can't be booked for any time after it arrives, until it's rebooked with one. Such parties may already overlap, and then take turns. Start with the first in each room, and end its stay by the time that the next is due. If two are due at the same time, move or cancel one.

## What's proved, and what's only tested
`stet prove` checks the proofs, and `stet test --scripts` runs the tests, which include this page's examples.

These are proved for any hotel, as it was read from the database:
- **Release.** A party that hasn't checked in is shown as released, and can check in, exactly when the rule above is met. Nobody can then walk in from another room, and none of its rooms is released to another party. Otherwise, each holdup is true and none is left out.
- **Spaces.** Each room is in one space, with just the rooms that a guest could walk to from it.
- **Jobs.** `/jobs` and `/jobs/mine` list exactly the jobs that this page and NOTES.md call for, in order. No suite's job is listed after one for a later arrival, and no job names a party whose suite is ready. Every urgent job is on some account's own list, though that account may have no working token.
- **Doing the jobs, if nothing else changes meanwhile.** No jobs from one list make a new way between two parties' rooms. Once a party holds all its rooms, and they connect, doing one whole list and then the next releases its suite.
- **A door between two parties.** If a side is opened anyway, there's a job to lock it, ahead of routine work.
- **Claims.** A claim only succeeds if its job is due, so the door's two rooms are then one party's. While it stands, the check on the desk's changes objects exactly when one would take a room from that party.
- **Bookings.** An entry or a rebooking adds just the rooms that were asked for and that the party lacked. It's refused if its rooms don't connect, or if its stay shares a moment with another party's in any of them. Checking in the party that's first due in a room makes no new overlap there.
- **Guests who have checked in.** They can't be canceled, they keep one of their rooms, and a rebooking takes none that `gives_up` doesn't list. They only get another room if it's clean, has no other guests, and has each door out of the new suite locked on both sides. No stranger can then walk in, if no open door leads out from the rooms that they keep.
- **Offers.** An offer has exactly `size` rooms, which connect and are free for the whole stay, and smaller groups come first. If any `size` free rooms connect, there's an offer whose `among` is their whole group.
- **Rooms due out.** `/departures` lists exactly the rooms that are due out, in order, each with its party, departure and housekeeper.
- **Tokens.** Before a route writes, it confirms its caller's token in the same transaction. That covers the four library calls that the program writes with, which src/main.stet lists.

The proofs can't see what SQL does, so they trust what's read and saved, and wouldn't cover a new route that wrote with its own SQL. They end at the value that a handler returns, before it's written as JSON, and don't rule out a request that's refused, panics or never finishes. They also share a few one-line lookups with the code, such as `Hotel.side`.

The database checks on every write that no room has two parties checked in, that a departure is later than its arrival, that two parties with departures never overlap in a room, that every door has two sides, and that one party holds both rooms of a claimed door.

The rest is only tested. Much of it is checked by playing generated days on both the server and a plain model, which shares none of its code.
- **Reading and saving.** The right party holds each room, and a suite is loaded with all its neighbors. Guests get the rooms that they add and lose those that they give up, those rooms become dirty, and the doors that they leave are recorded open. The clock frees no room, and older data still opens and shows.
- **Refusals.** Valid requests are accepted, and bad names and times aren't. Refusals have the right codes and messages, and come in the right order. A rebooking that's refused changes nothing. A door inside a booked suite can't be removed.
- **Claims.** The desk's changes are put to the check above, and are undone if it objects. A listed job can be claimed, it has one claimant, and the right reports end the claim.
- **Lists.** Nothing is listed twice, and each room due out has the right `next`. An offer picks the right rooms, and its ties and its rooms are in the right order.
- **Access.** Each role keeps to its routes, and nothing that a housekeeper is sent depends on a guest's name. A token that has been revoked or replaced is refused, though a write that was already confirmed may finish, and counts as having come first.
- **Races and retries.** Callers can race and retry, keys last a day, and generated requests never get a 500.
