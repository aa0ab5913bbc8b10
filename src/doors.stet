// Managers set up the connecting doors, and housekeepers claim and report each side.
import error
import json { Json }
import server/db { Tx }
import server/http { SignedIn }
import server/verbs { Verbs }
import ./access { Housekeeping, Login, Manager }
import ./door_claims { Claim }
import ./hotel { Position }
import ./jobs
import ./rooms { RoomNumber }
import ./snapshot { SideRow }
import ./spaces

pub fn add_routes(edit router: http.Router<Login>) {
  router.query("GET /rooms/:room/doors", list_doors)
  router.change("POST /rooms/:room/doors", add_door)
  router.change("PUT /rooms/:room/doors/:neighbor", report_side)
  router.change("DELETE /rooms/:room/doors/:neighbor", remove_door)
  router.query("GET /spaces", list_spaces)

  // Success is leave to unlock the door, so a retry isn't sent a reply that may no longer be true.
  router.change("POST /rooms/:room/doors/:neighbor/claim", claim_side, key: :ignored)
}

// A door as it's seen from one of its rooms.
data Door is Json { to: RoomNumber, this_side: Position, other_side: Position, claimed_by: Int? }
data DoorList is Json { doors: List<Door> }

fn list_doors(_: SignedIn<Login>, edit tx: Tx, room: RoomNumber) -> DoorList {
  hotel = snapshot.around(edit tx, Set<Text>.of([room]))
  found = hotel.rooms.get(room) else fail error.not_found()
  claimants = claimants_in(edit tx, room)
  doors = found.doors.map((to, this_side) => {
    other_side = hotel.side(to, room) else panic("a door has two sides")
    Door { to, this_side, other_side, claimed_by: claimants.get(to) }
  })

  DoorList { doors }
}

// Returns who has claimed this room's side of each door, by the room behind it.
fn claimants_in(edit tx: Tx, room: RoomNumber) -> Map<Text, Int> {
  claims = tx.all<Claim>("select * from {access.claims()} where room = {room}")
  Map.of(claims, claimed => (claimed.neighbor, claimed.claimant))
}

// Neither position is a safe guess for a new door, so both have to be given.
data NewDoor is Json { to: RoomNumber, this_side: Position, other_side: Position }

fn add_door(manager: Manager, edit tx: Tx, room: RoomNumber, door: NewDoor) {
  hotel = snapshot.around(edit tx, Set<Text>.of([room, door.to]))
  if not hotel.rooms.has(room) { fail error.not_found() }
  error.check(hotel.rooms.has(door.to), "there's no such room", code: "unknown_room")
  error.check(door.to != room, "a door leads to another room", code: "same_room")
  if hotel.has_door(room, door.to) {
    fail error.conflict("those rooms have a door", code: "door_exists")
  }

  _ = tx.insert_all(access.sides_to_set_up(manager), [
    SideRow { room, neighbor: door.to, position: door.this_side },
    SideRow { room: door.to, neighbor: room, position: door.other_side },
  ])
}

// A door inside a booked suite stays, or that suite might never be joined.
fn remove_door(manager: Manager, edit tx: Tx, room: RoomNumber, neighbor: RoomNumber) {
  hotel = snapshot.around(edit tx, Set<Text>.of([room]))
  if not hotel.has_door(room, neighbor) { fail error.not_found() }

  party_in_both = tx.one<Int>("""
    select party from {access.turns()} turn where room in ({room}, {neighbor})
    group by party having count(*) = 2 limit 1
    """)

  if party_in_both is some(party) {
    fail error.conflict("party {party} has booked both rooms", code: "door_in_suite")
  }

  tx.must_change("""
    delete from {access.sides_to_set_up(manager)}
    where (room, neighbor) in (({room}, {neighbor}), ({neighbor}, {room}))
    """)
}

fn claim_side(caller: Housekeeping, edit tx: Tx, room: RoomNumber, neighbor: RoomNumber) {
  claim if succeeds {
    any snapshot.around_suites(_, asked) returned loaded {
      asked.has(room) and jobs.says_to_open(loaded, room, neighbor)
    }
  }

  hotel = snapshot.around_suites(edit tx, Set<Text>.of([room]))
  if not hotel.has_door(room, neighbor) { fail error.not_found() }
  if not jobs.says_to_open(hotel, room, neighbor) {
    fail error.conflict("that job isn't listed, so leave the door locked", code: "job_withdrawn")
  }

  if claimants_in(edit tx, room).get(neighbor) is some(claimant) and claimant != caller.account {
    fail error.conflict("account {claimant} has claimed that job", code: "door_claimed")
  }

  tx.execute("""
    insert into {access.claims_to_change(caller)} (room, neighbor, claimant)
    values ({room}, {neighbor}, {caller.account})
    on conflict (room, neighbor) do nothing
    """)
}

data SideReport is Json { position: Position }

// This says what has already happened, so it's saved even if it joins two parties. The jobs to lock
// the door again depend on that.
fn report_side(
  reporter: Housekeeping,
  edit tx: Tx,
  room: RoomNumber,
  neighbor: RoomNumber,
  report: SideReport,
) {
  tx.must_change("""
    update {access.sides_to_report(reporter)} set position = {report.position}
    where room = {room} and neighbor = {neighbor}
    """)

  claims = access.claims_to_change(reporter)
  tx.execute("delete from {claims} where room = {room} and neighbor = {neighbor}")
}

data SpaceList is Json { spaces: List<List<Text>> }

fn list_spaces(_: SignedIn<Login>, edit tx: Tx) -> SpaceList {
  claim if succeeds {
    any snapshot.whole(_) returned hotel { result.spaces == spaces.spaces_of(hotel) }
  }

  SpaceList { spaces: spaces.spaces_of(snapshot.whole(edit tx)) }
}
