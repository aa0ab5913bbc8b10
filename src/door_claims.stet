// A housekeeper claims the job to open a side of a door before unlocking it. Until the claim ends,
// the job's party keeps its rooms, so that the desk can't put a stranger behind that door.
import sql { Row }
import ./hotel { Hotel }

pub data Claim is Row { room: Text, neighbor: Text, claimant: Int }

// Returns a claim whose party would lose a room by this change, if there is one.
pub fn first_broken(claims: [Claim], before: Hotel, after: Hotel) -> Claim? {
  claim (result is none) == are_kept(claims, before, after)
  claim if result is some(broken) { claims.has(broken) and not broken.is_kept(before, after) }

  losers = parties_that_lose_a_room(before, after)
  claims.first_where(claimed => before.party(claimed.room) is some(party) and losers.has(party))
}

pub spec fn are_kept(claims: [Claim], before: Hotel, after: Hotel) -> Bool {
  every claimed in claims { claimed.is_kept(before, after) }
}

spec fn Claim.is_kept(self, before: Hotel, after: Hotel) -> Bool {
  party = before.party(@room) else return true
  keeps_its_rooms(party, before, after)
}

spec fn keeps_its_rooms(party: Int, before: Hotel, after: Hotel) -> Bool {
  every room: Text {
    if before.party(room) == party { after.party(room) == party }
  }
}

fn parties_that_lose_a_room(before: Hotel, after: Hotel) -> Set<Int> {
  claim every party: Int {
    result.has(party) == not keeps_its_rooms(party, before, after)
  }

  Set.of(before.rooms.keys().filter_map(room => {
    if after.party(room) == before.party(room) { return none }
    before.party(room)
  }))
}

// ## What a claim means for the guests

// A door's two rooms are one party's when its job is listed, and no allowed change parts them.
pub proof fn no_stranger_is_put_behind_a_claimed_door(
  claims: [Claim],
  claimed: Claim,
  before: Hotel,
  after: Hotel,
) {
  require claims.has(claimed), are_kept(claims, before, after)
  require before.party(claimed.room) is some(party) and before.party(claimed.neighbor) == party
  claim after.party(claimed.room) is some(party) and after.party(claimed.neighbor) == party
}
