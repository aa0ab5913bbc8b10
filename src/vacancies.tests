import keys { KeyChecks }
import server/scenarios { TestClient }
import ./model { Model }
import ./sample { corridor }
import ./scene {
  add_room, admin, arrive, book, claim_side, connect, dirty, enter_without_end, hotel_rows, march,
  nights, open_hotel, with_server,
}

with scenarios
with Keys, KeyChecks = scene.fake_keys()

// Returns the offers from 15:00 on one day in March to 11:00 on another, as in "1 2 of 1 2 3".
fn offered(client: TestClient, size: Int, from: Int, to: Int) -> List<Text> {
  reply =
    client.get("/vacancies?size={size}&arrives_at={march(from, 15)}&departs_at={march(to, 11)}")
  json.decode<List<Offer>>(reply.json_at("vacancies"))
    .map(offer => "{offer.rooms.join(" ")} of {offer.among.join(" ")}")
}

test "each group of free rooms that's large enough gives an offer, smallest first" {
  with_server(() => {
    (_, dee) = open_hotel()
    _ = book(nights(["103"], 1, 3))
    before = hotel_rows()
    expect offered(dee, 2, 2, 4)
      == ["101 102 of 101 102", "104 105 of 104 105", "201 202 of 201 202"]
    expect offered(dee, 3, 2, 4) == []
    expect offered(dee, 1, 3, 4) == ["301 of 301", "201 of 201 202", "101 of 101 102 103 104 105"]
    expect offered(dee, Int.max_value(), 3, 4) == []
    expect hotel_rows() == before

    for room in ["401", "402", "403"] { _ = add_room(room) }
    for room in ["401", "402"] { _ = connect(room, "403", :locked) }
    expect offered(dee, 2, 3, 4)
      == ["201 202 of 201 202", "401 403 of 401 402 403", "101 102 of 101 102 103 104 105"]
    expect offered(dee, 3, 3, 4)[0] == "401 402 403 of 401 402 403"
  })
}

test "a room isn't offered before guests in it are due, or after a party with no end is" {
  with_server(() => {
    (_, dee) = open_hotel()
    a = book(nights(["101"], 10, 12))
    _ = enter_without_end("Silva", ["301"])
    expect offered(dee, 1, 1, 2) == ["201 of 201 202", "101 of 101 102 103 104 105"]
    expect arrive(a).status() == 204
    expect offered(dee, 1, 1, 2) == ["201 of 201 202", "102 of 102 103 104 105"]
    expect offered(dee, 1, 12, 13) == ["201 of 201 202", "101 of 101 102 103 104 105"]
  })
}

test "cleaning and claims don't stop an offer" {
  with_server(() => {
    (ana, dee) = open_hotel()
    _ = book(nights(["101", "102"], 5, 7))
    expect claim_side(ana, "101", "102").status() == 204
    expect dirty(ana, "103").status() == 204
    expect offered(dee, 3, 1, 2) == ["101 102 103 of 101 102 103 104 105"]
  })
}

test "only the desk can look for rooms, and a bad parameter is named" {
  with_server(() => {
    (ana, dee) = open_hotel()
    (from, to) = ("arrives_at={march(1, 15)}", "departs_at={march(2, 11)}")
    expect ana.get("/vacancies?size=1&{from}&{to}").status() == 403
    expect admin().get("/vacancies?size=5&{from}&{to}").body
      == `{"vacancies":[{"rooms":["101","102","103","104","105"],`
        + `"among":["101","102","103","104","105"]}]}`

    for (query, field) in [
      ("{from}&{to}", "size"),
      ("size=0&{from}&{to}", "size"),
      ("size=-1&{from}&{to}", "size"),
      ("size=1.5&{from}&{to}", "size"),
      ("size=1&{to}", "arrives_at"),
      ("size=1&arrives_at=2027-03-01&{to}", "arrives_at"),
      ("size=1&{from}", "departs_at"),
      ("size=1&{from}&departs_at=", "departs_at"),
      ("size=1&{from}&departs_at={march(1, 15)}", "departs_at"),
      ("size=1&{from}&departs_at={march(1, 14)}", "departs_at"),
    ] {
      reply = dee.get("/vacancies?{query}")
      expect reply.status() == 400 and reply.text_at("field") == field
    }
  })
}

test "rooms are compared as text, as they are in the list of rooms" {
  hotel = corridor("|".repeat(10))
  free = Set<Text>.of(["8", "9", "10", "11"])
  expect offers(hotel, free, 3)
    == [Offer { rooms: ["10", "11", "9"], among: ["10", "11", "8", "9"] }]
}

test "there's an offer just when enough free rooms connect" (
  doors: [sample.Door; 10],
  is_free: [Bool; 5],
) {
  hotel = sample.five_rooms(doors)
  numbers = hotel.rooms.keys()
  var model = Model {}
  for number, room in hotel.rooms {
    model.housekeepers[number] = none
    for neighbor, _ in room.doors { model.open_sides[(number, neighbor)] = false }
  }

  var suites = List<Set<Text>>()
  for choice in 1..32 {
    picked = List.filled_by(5, index => index).filter(index => ((choice >> index) & 1) == 1)
    rooms = Set.of(picked.map(index => numbers[index]))
    if picked.all(index => is_free[index]) and model.is_suite(rooms) { suites.push(rooms) }
  }

  free = Set.of(suites.flat_map(rooms => rooms.keys()))
  for size in 1..=6 {
    found = offers(hotel, free, size)
    expect found.is_empty() == not suites.any(rooms => rooms.size == size)
    expect found.all(offer => offer.rooms.size == size and suites.has(Set.of(offer.rooms)))
    expect json.encode(found) == json.encode(model.offers_among(free.keys().sorted(), size))
  }
}
