// Tests of the whole server: callers who race, and generated days against a plain model.
import keys { KeyChecks }
import tasks
import server/scenarios { kill, start }
import ./scene { add_corridor, admin, arrive, clean, depart, enter, entry, set_side, with_server }

with scenarios
with Keys, KeyChecks = scene.fake_keys()

test "a check-in that races a rebooking never gets the dirty room" {
  set_time_limit(120s)
  with_server(() => {
    add_corridor(2, :locked)
    _ = clean(admin(), "1")
    id = enter(admin(), "Okafor", ["1"]).int_at("id")
    (checked_in, rebooked) = simulate(
      only: [],
      () => tasks.all(
        () => arrive(id).status(),
        () => admin().put("/parties/{id}", entry("Okafor", ["2"])).status(),
      ),
    )

    room = admin().get("/parties/{id}").text_at("rooms.0")
    expect (checked_in, rebooked) == if room == "1" { (204, 409) } else { (409, 204) }
  })
}

test "when a walk-in races a booked party for a room, just one of them gets it" {
  set_time_limit(120s)
  with_server(() => {
    add_corridor(1, :locked)
    _ = clean(admin(), "1")
    booked = enter(admin(), "Okafor", ["1"], hour: 16).int_at("id")
    statuses = simulate(
      only: [],
      () => tasks.all(
        () => arrive(booked).status(),
        () => arrive(enter(admin(), "Silva", ["1"], hour: 9).int_at("id")).status(),
      ),
    )

    expect statuses is (204, 409) | (409, 204)
  })
}

test "housekeepers who report at once all count" {
  set_time_limit(120s)
  with_server(() => {
    add_corridor(2, :locked)
    id = enter(admin(), "Okafor", ["1", "2"]).int_at("id")
    statuses = simulate(only: [], () => tasks.map_index(2, index => {
      (room, neighbor) = ("{1 + index}", "{2 - index}")
      (set_side(admin(), room, neighbor, :open).status(), clean(admin(), room).status())
    }))

    expect statuses == [(204, 204), (204, 204)]
    expect admin().get("/suites/{id}").text_at("status") == "released"
  })
}

// ## A model of three rooms in a row, written from the spec

type Number = Int where 1 <= it <= 3
type Hour = Int where 14 <= it <= 15

type Step =
  | book(Number, Number, Hour)
  | set_side(Number, Number, Bool)
  | do_jobs
  | check_all_in
  | check_first_out
  | crash

data Guests { id: Int, first: Int, last: Int, hour: Int, is_in: Bool = false }

data Model {
  parties: List<Guests> = [],
  clean_rooms: Set<Int> = Set(),
  open_sides: Set<(Int, Int)> = Set(),
}

fn Model.is_released(self, party: Guests) -> Bool {
  for other in @parties {
    shares_a_room = other.first <= party.last and party.first <= other.last
    if shares_a_room and (other.is_in or (other.hour, other.id) < (party.hour, party.id)) {
      return false
    }
  }

  for room in party.first - 1..=party.last {
    is_open = @open_sides.has((room, room + 1)) and @open_sides.has((room + 1, room))
    if is_open != (party.first <= room < party.last) { return false }
    if room >= party.first and not @clean_rooms.has(room) { return false }
  }

  true
}

fn Model.move_side(edit self, room: Int, neighbor: Int, is_open: Bool) {
  reply = set_side(admin(), "{room}", "{neighbor}", if is_open { :open } else { :locked })
  expect reply.status() == if (room - neighbor).abs() == 1 { 204 } else { 404 }
  if is_open {
    @open_sides.add((room, neighbor))
  } else {
    @open_sides.swap_remove((room, neighbor))
  }
}

fn Model.do_listed_jobs(edit self) {
  listed = admin().get("/jobs")
  for index in 0..listed.int_at("jobs.size") {
    action = listed.text_at("jobs.{index}.action")
    room = listed.text_at("jobs.{index}.room").to_int() else panic("rooms are numbered")
    if action == "clean" {
      expect clean(admin(), "{room}").status() == 204
      @clean_rooms.add(room)
    } else {
      neighbor = listed.text_at("jobs.{index}.door_to").to_int() else panic("rooms are numbered")
      @move_side(room, neighbor, action == "open")
    }
  }
}

// Takes the step in both the server and the model.
fn Model.take_step(edit self, step: Step) {
  match step {
    :book(one_end, other_end, hour) => {
      (first, last) = (min(one_end, other_end), max(one_end, other_end))
      id = enter(admin(), "Okafor", ["1", "2", "3"][first - 1..last], hour).int_at("id")
      @parties.push(Guests { id, first, last, hour })
    }
    :set_side(room, neighbor, is_open) => @move_side(room, neighbor, is_open)
    :do_jobs => @do_listed_jobs()
    :check_all_in => for index, party in copy @parties {
      is_released = @is_released(party)
      expect arrive(party.id).status() == if is_released { 204 } else { 409 }
      if is_released { @parties[index].is_in = true }
    }
    :check_first_out => if @parties.find_where(party => party.is_in) is some(index) {
      party = @parties.remove(index)
      expect depart(party.id).status() == 204
      @clean_rooms.retain(room => room < party.first or room > party.last)
    }
    :crash => {
      kill()
      start([])
    }
  }

  for party in @parties {
    status = if party.is_in {
      "checked_in"
    } else if @is_released(party) {
      "released"
    } else {
      "held_up"
    }

    expect admin().get("/suites/{party.id}").text_at("status") == status
  }
}

type Steps = List<Step> where it.size <= 12

test "the server agrees with the model, and every party gets its turn" (steps: Steps) {
  set_time_limit(120s)
  with_server(() => {
    add_corridor(3, :locked)
    var model = Model {}
    for step in steps { model.take_step(step) }

    // The first list of jobs locks and cleans, and the second opens.
    turnover: [Step] = [:do_jobs, :do_jobs, :check_all_in, :check_first_out]
    for _ in 0..model.parties.size {
      for step in turnover { model.take_step(step) }
    }

    expect model.parties.is_empty()
  })
}
