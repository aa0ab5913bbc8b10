// The harms that NOTES.md says must never happen, as the model would show them. The server is
// compared with the model, so these would catch a mistake that the two share.
import ./model { Guests, Model }

pub fn expect_no_harm(model: Model) {
  // A claimant may unlock the door at any moment.
  for (room, neighbor), _ in model.claimants {
    expect model.holder(room) is some(party) and model.holder(neighbor) == party
  }

  // No room is sold twice, unless to a party from before stays had an end.
  for party in model.parties.filter(party => party.end is not none) {
    for room in party.rooms {
      expect model.in_the_way(party, room).all(other => other.end is none)
    }
  }

  // Nobody is released beside a door that guests could have left open.
  for party in model.parties.filter(party => model.status(party) == "released") {
    expect not party.rooms.any(room => model.has_doubtful_way_out(room, party.rooms))
  }
}

// Call this once guests have been let into the `entered` rooms of their suite.
pub fn expect_safe_entry(model: Model, guests: Guests, entered: Set<Text>) {
  expect guests.rooms.all(room => model.holder(room) == guests)
  expect not entered.any(room => model.has_doubtful_way_out(room, guests.rooms))
}
