// The names and times that can be saved.
import json
import keys { KeyChecks }
import server/scenarios { Reply }
import ./scene {
  add_corridor, admin, arrive, book, depart, enter, entry_between, execute, hotel_rows, march,
  nights, open_hotel, with_guests, with_server,
}

with scenarios
with Keys, KeyChecks = scene.fake_keys()

fn add_account(name: Str) -> Reply {
  admin().post("/accounts", json.object().put("name", name).put("role", "housekeeper").finish())
}

// Expects the body to be refused for that field, both as an entry and as that party's rebooking.
fn expect_bad_field(field: Str, party: Int, body: Str) {
  before = hotel_rows()
  for reply in [admin().post("/parties", body), admin().put("/parties/{party}", body)] {
    expect reply.status() == 400 and reply.text_at("field") == field
  }

  expect hotel_rows() == before
}

test "a name that's blank or has a NUL is refused, and any other is saved as it's sent" {
  with_server(() => {
    (_, dee) = open_hotel()
    a = book(nights(["101"], 1, 3))
    for name in [" ", "\t\n", "a\u{0}b"] {
      expect_bad_field("name", a, entry_between(name, ["105"], march(1, 15), march(3, 11)))
      reply = add_account(name)
      expect reply.status() == 400 and reply.text_at("field") == "name"
    }

    b = book(entry_between(" Okafor ", ["105"], march(1, 15), march(3, 11)))
    expect dee.get("/parties/{b}").text_at("name") == " Okafor "
    expect add_account(" Okafor ").status() == 201
    expect admin().get("/accounts").text_at("items.3.name") == " Okafor "
  })
}

test "a rebooking is refused for a null gives_up, a misspelled one, or a name with no width" {
  with_guests((_, dee, a) => {
    unchanged = nights(["101"], 1, 3).trim_suffix("}")
    for (body, field) in [
      (unchanged + `,"gives_up":null}`, "gives_up"),
      (unchanged + `,"give_up":[]}`, "give_up"),
      (entry_between("\u{200b}", ["101"], march(1, 15), march(3, 11)), "name"),
    ] {
      reply = dee.put("/parties/{a}", body)
      expect reply.status() == 400 and reply.text_at("field") == field
    }
  })
}

test "an entry or a rebooking needs a departure that's later than its arrival" {
  with_server(() => {
    add_corridor(2, :locked)
    id = enter(admin(), "Okafor", ["1"]).int_at("id")
    for body in [
      `{"name":"Silva","rooms":["2"],"arrives_at":"2027-03-01T15:00:00Z"}`,
      `{"name":"Silva","rooms":["2"],"arrives_at":"2027-03-01T15:00:00Z","departs_at":null}`,
      entry_between("Silva", ["2"], march(1, 15), "soon"),
      entry_between("Silva", ["2"], march(1, 15), march(1, 15)),
      entry_between("Silva", ["2"], march(1, 15), "2027-03-01T16:00:00+02:00"),
      entry_between("Silva", ["2"], march(1, 15), "2027-03-01T15:00:00.0000009Z"),
    ] {
      expect_bad_field("departs_at", id, body)
    }
  })
}

test "a stay has to be within the years 1 to 9999 in UTC" {
  with_server(() => {
    (_, dee) = open_hotel()
    a = book(nights(["101"], 1, 3))
    too_late = entry_between("B", ["105"], march(1, 15), "9999-12-31T23:00:00-05:00")
    expect_bad_field("departs_at", a, too_late)
    too_early = entry_between("B", ["105"], "0001-01-01T00:00:00+05:00", march(3, 11))
    expect_bad_field("arrives_at", a, too_early)

    b = book(entry_between("B", ["105"], march(1, 15), "9999-12-31T23:00:00Z"))
    expect dee.get("/parties/{b}").text_at("departs_at") == "9999-12-31T23:00:00.000Z"
  })
}

test "vacancies and departures can be asked about a time that's too late for a stay" {
  with_guests((_, dee, _) => {
    too_late = "9999-12-31T23:00:00-05:00"
    offered = dee.get("/vacancies?size=5&arrives_at={march(3, 15)}&departs_at={too_late}")
    expect offered.status() == 200 and offered.int_at("vacancies.size") == 1
    expect offered.json_at("vacancies.0.rooms") == `["101","102","103","104","105"]`

    due_out = dee.get("/departures?until={too_late}")
    expect due_out.status() == 200 and due_out.int_at("departures.size") == 1
    expect due_out.text_at("departures.0.room") == "101"
  })
}

test "a name or a time that was saved before it would be refused still shows" {
  with_server(() => {
    (ana, dee) = open_hotel()
    a = book(nights(["101"], 1, 3))
    expect execute("update account set name = ' ' where id = 2") == 1
    expect execute("""
      update party set name = ' ', arrives_at = '0001-01-01T00:00:00+05:00',
        departs_at = '9999-12-31T23:00:00-05:00'
      """)
      == 1

    expect admin().get("/accounts").text_at("items.1.name") == " "
    expect dee.get("/parties/{a}").text_at("name") == " "
    for listed in [dee.get("/parties"), ana.get("/suites")] {
      expect listed.text_at("items.0.arrives_at") == "0000-12-31T19:00:00.000Z"
      expect listed.text_at("items.0.departs_at") == "+010000-01-01T04:00:00.000Z"
    }

    expect arrive(a).status() == 204 and depart(a).status() == 204
  })
}

// ## Whatever is sent is either refused with its field, or can be read back and sent again

// Expects the body to be saved as that party's rebooking, and then as an entry, from what's shown.
// Returns the new party's id.
fn expect_saved(party: Int, body: Str) -> Int {
  expect admin().put("/parties/{party}", body).status() == 204
  shown = admin().get("/parties/{party}")
  expect shown.text_at("name") == json.parse(body).at("name").text()
  expect admin().delete("/parties/{party}").status() == 204
  (arrives_at, departs_at) = (shown.text_at("arrives_at"), shown.text_at("departs_at"))
  book(entry_between(shown.text_at("name"), ["101"], arrives_at, departs_at))
}

test "a name is saved just if it has something to read, and no NUL" {
  blanks: List<Text> = ["", " ", "\t", "\n", "\r", "\u{c}", "\u{a0}", "\u{2028}", "\u{3000}"]
  pieces = blanks + ["\u{0}", "a", "李", "-"]
  first = pieces[each(0..pieces.size)]
  with_server(() => {
    _ = open_hotel()
    var party = book(nights(["101"], 1, 3))
    for second in pieces {
      name = "{first}{second}"
      body = entry_between(name, ["101"], march(1, 15), march(3, 11))
      added = add_account(name)
      if name.has(0) or (blanks.has(first) and blanks.has(second)) {
        expect added.status() == 400 and added.text_at("field") == "name"
        expect_bad_field("name", party, body)
      } else {
        expect added.status() == 201
        party = expect_saved(party, body)
      }
    }
  })
}

test "a time near either end of the calendar is saved just if it's in range in UTC" {
  offset = each(-23, -5, -1, 0, 1, 5, 23)
  zone = "{if offset < 0 { "-" } else { "+" }}{offset.abs().zero_pad(2)}:00"
  with_server(() => {
    _ = open_hotel()
    var party = book(nights(["101"], 1, 3))
    for hour in [0, 1, 4, 5, 18, 19, 22, 23] {
      for rest in ["00:00", "59:59.999999"] {
        time = "T{hour.zero_pad(2)}:{rest}{zone}"
        for (field, from, to, is_in_range) in [
          ("arrives_at", "0000-12-31{time}", march(3, 11), hour - offset >= 24),
          ("arrives_at", "0001-01-01{time}", march(3, 11), hour - offset >= 0),
          ("departs_at", march(1, 15), "9999-12-31{time}", hour - offset < 24),
        ] {
          body = entry_between("Okafor", ["101"], from, to)
          if is_in_range {
            party = expect_saved(party, body)
          } else {
            expect_bad_field(field, party, body)
          }
        }
      }
    }
  })
}
