// Stops the desk from taking a room from a party while one of its doors is claimed.
import error
import server/db { Tx }
import server/row
import ./access { Claimant, Desk }
import ./door_claims { Claim }
import ./snapshot

// Makes a change to the bookings, and then fails, which undoes it, if it has cost a party a room
// while one of its doors is claimed. Looking afterward leaves the choice of holders to one query.
pub fn keeping_claims<T>(desk: Desk, edit tx: Tx, change: fn(edit Tx) -> T fails error.Error) -> T {
  claims = tx.all<Claim>("select * from {access.claims()} order by room, neighbor")
  if claims.is_empty() { return change(edit tx) }

  claimed_rooms = Set.of(claims.map(claimed => claimed.room))
  before = snapshot.around_suites(edit tx, claimed_rooms)
  outcome = change(edit tx)
  after = snapshot.around_suites(edit tx, claimed_rooms)
  broken = door_claims.first_broken(claims, before, after) else return outcome
  claimant = row.required(tx.find<Claimant>(access.claimants(desk), broken.claimant))
  fail door_claimed(broken.room, claimant)
}

// The name is filled in last, since it may have braces of its own.
fn door_claimed(room: Text, claimant: Claimant) -> error.Error {
  error.with_sentence(
    error.conflict(code: "door_claimed"),
    `account {id} ({name}) has claimed a door in room {room}, so that party keeps its rooms`,
    [("id", "{claimant.id}"), ("room", room), ("name", claimant.name)],
  )
}
