// The front desk checks parties in and out.
import error
import server/db { Tx }
import server/http
import server/verbs { Verbs }
import ./access { Desk, Login }
import ./bookings
import ./refusals { already_checked_in }
import ./snapshot { find_stay }
import ./suite { Suite }

pub fn add_routes(edit router: http.Router<Login>) {
  router.with_errors(refusals.send_sentence, group => {
    group.change("POST /parties/:id/check-in", check_in)
    group.change("POST /parties/:id/check-out", check_out)
  })
}

fn check_in(desk: Desk, edit tx: Tx, id: Int) {
  // The suite is the party's saved rooms, and it's ready in the hotel that was loaded for them.
  claim before move_in(_, _, entered) {
    entered.party == id
      and (last find_stay(id: id) returned stay
        and not stay.is_checked_in
        and entered.rooms == stay.rooms)
      and (last snapshot.around(_, asked) returned hotel
        and asked == entered.rooms
        and entered.is_ready(hotel))
  }

  // A party whose suite is ready isn't turned away.
  claim after find_stay returned stay {
    if not stay.is_checked_in { snapshot.around(numbers: stay.rooms) called }
  }

  claim after snapshot.around(_, rooms) returned hotel {
    if (Suite { party: id, rooms }).is_ready(hotel) { move_in called }
  }

  stay = find_stay(edit tx, id)
  if stay.is_checked_in { fail already_checked_in() }
  booked = Suite { party: id, rooms: stay.rooms }
  if not booked.holdups(snapshot.around(edit tx, booked.rooms)).is_empty() {
    fail error.conflict("the suite isn't released, and /suites/{id} says why", code: "not_released")
  }

  move_in(desk, edit tx, booked)
}

fn move_in(desk: Desk, edit tx: Tx, entered: Suite) {
  tx.must_change(
    "update {access.parties_to_change(desk)} set is_checked_in = true where id = {entered.party}"
  )
  access.mark_dirty(desk, edit tx, entered.rooms)
}

fn check_out(desk: Desk, edit tx: Tx, id: Int) {
  stay = find_stay(edit tx, id)
  if not stay.is_checked_in {
    fail error.conflict("that party hasn't checked in", code: "not_checked_in")
  }

  access.mark_move(desk, edit tx, had: stay.rooms, have: Set())
  bookings.remove_party(desk, edit tx, id)
}
