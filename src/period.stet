// The time that a stay takes up, and which other stays are in its way.
import error
import ./hotel { Booker, Turn }

// A party that was saved before stays had an end has no departure.
pub data Period { arrives_at: Moment, departs_at: Moment?, is_checked_in: Bool = false }

// Returns the period that a request asks for, or refuses it.
pub fn between(arrives_at: Moment, departs_at: Moment) -> Period {
  claim succeeds == (arrives_at < departs_at)
  claim if succeeds {
    result == Period { arrives_at, departs_at, is_checked_in: false }
  }

  asked = if arrives_at < departs_at { some(Period { arrives_at, departs_at }) } else { none }
  error.check_field("departs_at", asked, "must be later than arrives_at")
}

pub fn of(booker: Booker) -> Period {
  Booker { arrives_at, departs_at, is_checked_in, .. } = booker
  Period { arrives_at, departs_at, is_checked_in }
}

// Guests may check in early, so once they have, their stay covers all earlier time.
pub spec fn Period.covers(self, moment: Moment) -> Bool {
  (@is_checked_in or @arrives_at <= moment) and (if @departs_at is some(end) { moment < end })
}

// The database sees to this, for a party that it has saved.
pub spec fn Period.is_in_order(self) -> Bool { @covers(@arrives_at) }

pub fn Period.overlaps(self, other: Period) -> Bool {
  claim every moment: Moment {
    if @covers(moment) and other.covers(moment) { result }
  }

  claim if result and @is_in_order() and other.is_in_order() {
    @covers(other.arrives_at) or other.covers(@arrives_at)
  }

  not @ends_before(other) and not other.ends_before(self)
}

fn Period.ends_before(self, other: Period) -> Bool {
  @departs_at is some(end) and end <= other.arrives_at and not other.is_checked_in
}

// Returns the booking that stops a party from having these rooms, if there is one. It's in the
// lowest such room, and is the first in line there. `party` is none for one that's being entered.
pub fn Period.first_in_the_way(self, party: Int?, turns: [Turn]) -> Turn? {
  claim (result is none) == @is_clear_of(party, turns)
  claim if result is some(first) {
    turns.has(first) and @is_blocked_by(party, first) and every turn in turns {
      if @is_blocked_by(party, turn) { not comes_before(turn, first) }
    }
  }

  turns.filter(turn => turn.booker.party != party and @overlaps(of(turn.booker))).min_by(turn => {
    (turn.room[..], not turn.booker.is_checked_in, turn.booker.arrives_at, turn.booker.party)
  })
}

pub spec fn Period.is_clear_of(self, party: Int?, turns: [Turn]) -> Bool {
  every turn in turns { not @is_blocked_by(party, turn) }
}

spec fn Period.is_blocked_by(self, party: Int?, turn: Turn) -> Bool {
  turn.booker.party != party and @overlaps(of(turn.booker))
}

spec fn comes_before(turn: Turn, other: Turn) -> Bool {
  if turn.room != other.room { return turn.room < other.room }
  (one, two) = (turn.booker, other.booker)
  if one.is_checked_in != two.is_checked_in { return one.is_checked_in }
  one.arrives_at < two.arrives_at or (one.arrives_at == two.arrives_at and one.party < two.party)
}

// ## What that means for the guests

// Checking in stretches a stay back over all earlier time, and asks about no overlap. It needn't,
// since a party only checks in once it's the first that's due in each of its rooms.
pub proof fn checking_in_makes_no_overlap(first: Period, later: Period) {
  require later.is_in_order(), first.arrives_at <= later.arrives_at, not later.is_checked_in
  require not first.overlaps(later)
  claim not (Period { ..first, is_checked_in: true }).overlaps(later)
}

// Whoever is in a room holds it, so guests whose rebooking is clear hold each room that they add.
// That's so whatever the times are, even if the others should have left long ago.
pub proof fn no_room_is_added_with_guests_in_it(asked: Period, party: Int, turns: [Turn]) {
  require asked.is_checked_in, asked.is_clear_of(party, turns)
  claim every turn in turns {
    if turn.booker.is_checked_in { turn.booker.party == party }
  }
}
