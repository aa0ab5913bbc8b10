// The front desk enters, rebooks and cancels parties.
import error
import format
import json { Json }
import sql { Row }
import time { Date }
import server/db { Page, Tx }
import server/http { Created }
import server/owned
import server/row
import server/verbs { Verbs }
import ./access { Desk, Login }
import ./accounts { Added, Name }
import ./bookings { RoomNumbers, as_suite, book, refuse_overlap, remove_party, unbook }
import ./claim_guard { keeping_claims }
import ./period { Period }
import ./refusals { already_checked_in }
import ./rooms { RoomNumber }
import ./snapshot { find_stay }
import ./suite { Suite }

pub fn add_routes(edit router: http.Router<Login>) {
  router.read("GET /parties", list_parties)
  router.query("GET /parties/:id", show_party)
  router.with_errors(refusals.send_sentence, group => {
    group.change("POST /parties", add_party)
    group.change("PUT /parties/:id", rebook)
    group.change("DELETE /parties/:id", cancel)
  })
}

data Party is Json, Row {
  id: Int,
  name: Text,
  arrives_at: Moment,
  departs_at: Moment?,
  is_checked_in: Bool,
  rooms: Set<Text>,
}

fn with_names(desk: Desk) -> sql.Rows<Party> {
  """
    select stay.*, party.name from {access.stays()} stay
    join {access.parties(desk)} on party.id = stay.id
    """
}

fn list_parties(desk: Desk, paging: owned.Wanted<100>) -> Page<Party> {
  db.page<Party>(with_names(desk), "arrives_at, id", paging.page())
}

fn show_party(desk: Desk, edit tx: Tx, id: Int) -> Party {
  error.found(tx.find<Party>(with_names(desk), id))
}

const year_1 = Date { year: 1, month: 1, day: 1 }.start_of_day()
const year_10000 = Date { year: 9999, month: 12, day: 31 }.start_of_day() + 24h

// A time zone's offset can take a time out of the year that it's written in.
type StayTime = Moment where year_1 <= it < year_10000, "must be in the years 1 to 9999 in UTC"

data Entry is Json { name: Name, arrives_at: StayTime, departs_at: StayTime, rooms: RoomNumbers }

spec fn Entry.period(self, is_checked_in: Bool) -> Period {
  Period { arrives_at: @arrives_at, departs_at: @departs_at, is_checked_in }
}

fn add_party(desk: Desk, edit tx: Tx, entry: Entry) -> Created<Added> {
  claim before book(_, _, _, booked) { last as_suite returned checked and booked == checked }

  claim before book(_, _, _, booked) {
    last refuse_overlap(_, party, cleared, times) returned _
      and party is none
      and cleared == booked
      and times == entry.period(is_checked_in: false)
  }

  // The party whose id the desk is given has all of the rooms that it asked for.
  claim if succeeds {
    last as_suite(numbers: entry.rooms) returned checked
      and book(party: result.value.id, rooms: checked) returned _
  }

  asked = period.between(entry.arrives_at, entry.departs_at)
  rooms = as_suite(edit tx, entry.rooms)
  refuse_overlap(edit tx, none, rooms, asked)
  keeping_claims(desk, edit tx, same => {
    added = row.required(same.execute_one<Added>("""
      insert into {access.parties_to_change(desk)} (name, arrives_at, departs_at)
      values ({entry.name}, {asked.arrives_at}, {asked.departs_at}) returning id
      """))

    book(desk, edit same, added.id, rooms)
    Created(added)
  })
}

data Rebooking is Json { entry: format.Flat<Entry>, gives_up: List<RoomNumber> = [] }

// Guests who have checked in may add rooms and give others up, so long as they keep one.
fn rebook(desk: Desk, edit tx: Tx, id: Int, rebooking: Rebooking) {
  // Guests only lose a room that the desk has named.
  claim before unbook(_, _, party, dropped) {
    last find_stay(id: party) returned saved and every room in dropped {
      not saved.is_checked_in or any named in rebooking.gives_up { named == room }
    }
  }

  claim before book(_, _, party, added) {
    last find_stay(id: party) returned saved
      and last as_suite returned checked
      and added == checked.difference(saved.rooms)
      and (saved.rooms.has_any(checked) or not saved.is_checked_in)
  }

  // The new times are checked in the rooms that it keeps, as well as in those that it adds.
  claim before book(_, _, party, _) {
    last find_stay(id: party) returned saved
      and last as_suite returned checked
      and last refuse_overlap(_, asker, cleared, times) returned _
      and asker == party
      and cleared == checked
      and times == rebooking.entry.value.period(saved.is_checked_in)
  }

  // Guests only get rooms that were ready for them, and those have since been marked dirty.
  claim before book(_, _, party, added) {
    last find_stay(id: party) returned saved
      and last as_suite returned checked
      and if saved.is_checked_in and not added.is_empty() {
        last refuse_unready(_, wanted, cleared) returned _
          and wanted.rooms == checked
          and cleared == added
          and last access.mark_dirty(_, _, dirtied) returned _
          and dirtied.has_all(added)
      }
  }

  // The party gets each room that it asked for and didn't have.
  claim if succeeds {
    last find_stay(id: id) returned saved
      and last as_suite(numbers: rebooking.entry.value.rooms) returned checked
      and book(party: id, rooms: checked.difference(saved.rooms)) returned _
  }

  // The order of these lines is the order of refusals that NOTES.md promises. After any 400 or 404
  // come `checked_in`, `room_in_use`, `room_booked`, `not_released` and `door_claimed`.
  entry = rebooking.entry.value
  asked = period.between(entry.arrives_at, entry.departs_at)
  stay = find_stay(edit tx, id)
  rooms = as_suite(edit tx, entry.rooms)
  (added, given_up) = (rooms.difference(stay.rooms), stay.rooms.difference(rooms))
  if stay.is_checked_in {
    if not stay.rooms.has_any(rooms) { fail already_checked_in() }
    refuse_unlisted(given_up, rebooking.gives_up)
    refuse_overlap(edit tx, id, rooms, Period { ..asked, is_checked_in: true })
    if not added.is_empty() { refuse_unready(edit tx, Suite { party: id, rooms }, added) }
    access.mark_move(desk, edit tx, had: stay.rooms, have: rooms)
  } else {
    refuse_overlap(edit tx, id, rooms, asked)
  }

  keeping_claims(desk, edit tx, same => {
    same.must_change("""
      update {access.parties_to_change(desk)}
      set name = {entry.name}, arrives_at = {asked.arrives_at}, departs_at = {asked.departs_at}
      where id = {id}
      """)

    unbook(desk, edit same, id, given_up)
    book(desk, edit same, id, added)
  })
}

// The clerk may have read the party before it added a room, so leaving one out isn't enough.
fn refuse_unlisted(given_up: Set<Text>, gives_up: [RoomNumber]) {
  room = given_up.difference(Set<Text>.of(gives_up)).keys().min() else return
  fail error.with_sentence(
    error.conflict(code: "room_in_use"),
    `guests are in room {room}, and gives_up doesn't list it`,
    [("room", room)],
  )
}

// Guests walk straight into an added room, so this stands in for its release. No suite's holdups
// cover that room yet, so the refusal says what's wrong.
fn refuse_unready(edit tx: Tx, wanted: Suite, added: Set<Text>) {
  claim if succeeds { snapshot.around(numbers: added) returned _ }
  claim if last snapshot.around returned hotel { succeeds == wanted.can_add(hotel, added) }

  obstacle = wanted.first_obstacle(snapshot.around(edit tx, added), added) else return
  refusal = error.conflict(code: "not_released")
  fail match obstacle {
    :dirty(dirty) => error.with_sentence(refusal, `room {room} is dirty`, [("room", dirty.room)])
    :unlocked(way) => error.with_sentence(
      refusal,
      `the door from room {room} to room {neighbor} isn't locked on both sides`,
      [("room", way.room), ("neighbor", way.leads_to)],
    )
  }
}

fn cancel(desk: Desk, edit tx: Tx, id: Int) {
  claim before remove_party(_, _, party) {
    last find_stay(id: party) returned saved and not saved.is_checked_in
  }

  if find_stay(edit tx, id).is_checked_in { fail already_checked_in() }
  remove_party(desk, edit tx, id)
}
