// Plays generated days on both the server and the model, and compares all that they say.
import json
import keys { KeyChecks }
import random { Rng }
import server/scenarios { Reply, TestClient, kill, start }
import ./model { Answer, Guests, Job, Model, admin_id, sides_to_open, time_at }
import ./scene {
  add_room, admin, arrive, claim_side, connect, depart, enter_without_end, entry_between, giving_up,
  hire, jobs_at, report_cleaning, set_side, with_server,
}

with scenarios
with Keys, KeyChecks = scene.fake_keys()

data Worker { id: Int, client: TestClient }

const ana_id = 2
const bo_id = 3

fn manager() -> Worker { Worker { id: admin_id, client: admin() } }

fn housekeeper(name: Str) -> Worker {
  (id, client) = hire(name, :housekeeper)
  Worker { id, client }
}

// ## Each of these makes a change in both, and expects the model's answer from the server

data Mirror { model: Model = Model {} }

fn expect_answer(reply: Reply, answer: Answer) {
  expect reply.status() == answer.status
  if answer.code is some(code) { expect reply.text_at("code") == code }
  if answer.message_start is some(words) { expect reply.text_at("error").starts_with(words) }
}

fn Mirror.put_room(edit self, room: Text, housekeeper: Int?) {
  expect_answer(add_room(room, housekeeper), @model.put_room(room, housekeeper))
}

fn Mirror.remove_room(edit self, room: Text) {
  expect_answer(admin().delete("/rooms/{room}"), @model.remove_room(room))
}

fn Mirror.report_cleaning(edit self, room: Text, is_clean: Bool) {
  expect_answer(report_cleaning(admin(), room, is_clean), @model.report_cleaning(room, is_clean))
}

fn Mirror.add_door(edit self, room: Text, neighbor: Text, is_open: Bool) {
  reply = connect(room, neighbor, if is_open { :open } else { :locked })
  expect_answer(reply, @model.add_door(room, neighbor, is_open))
}

fn Mirror.remove_door(edit self, room: Text, neighbor: Text) {
  reply = admin().delete("/rooms/{room}/doors/{neighbor}")
  expect_answer(reply, @model.remove_door(room, neighbor))
}

fn Mirror.report_side(edit self, room: Text, neighbor: Text, is_open: Bool, worker: Worker) {
  reply = set_side(worker.client, room, neighbor, if is_open { :open } else { :locked })
  expect_answer(reply, @model.report_side(room, neighbor, is_open, worker.id))
}

fn Mirror.claim_side(edit self, room: Text, neighbor: Text, worker: Worker) {
  reply = claim_side(worker.client, room, neighbor)
  expect_answer(reply, @model.claim_side(room, neighbor, worker.id))
}

fn entry_for(rooms: Set<Text>, hour: Int, end: Int) -> Text {
  booked = rooms.keys()
  entry_between("Okafor", booked.map(room => room[..]), time_at(hour), time_at(end))
}

fn Mirror.book(edit self, rooms: Set<Text>, hour: Int, end: Int) {
  reply = admin().post("/parties", entry_for(rooms, hour, end))
  id = if reply.status() == 201 { reply.int_at("id") } else { 0 }
  expect_answer(reply, @model.book(id, rooms, hour, end))
}

// Asks for rooms, and books the first that are offered.
fn Mirror.book_an_offer(edit self, size: Int, hour: Int, end: Int) {
  reply = admin().get("/vacancies?size={size}&arrives_at={time_at(hour)}&departs_at={time_at(end)}")
  offers = @model.offers(size, hour, end)
  expect reply.json_at("vacancies") == json.encode(offers)
  if offers.first() is some(offer) { @book(Set.of(offer.rooms), hour, end) }
}

fn Mirror.book_without_end(edit self, rooms: [Text], hour: Int) {
  id = enter_without_end("Okafor", rooms.map(room => room[..]), hour)
  @model.parties.push(Guests { id, rooms: Set.of(rooms), hour, end: none })
}

fn Mirror.rebook(
  edit self,
  party: Guests,
  rooms: Set<Text>,
  hour: Int,
  end: Int,
  gives_up: [Text],
) {
  body = giving_up(gives_up.map(room => room[..]), entry_for(rooms, hour, end))
  reply = admin().put("/parties/{party.id}", body)
  changed = Guests { ..party, rooms, hour, end }
  expect_answer(reply, @model.rebook(party, changed, gives_up))
  if party.is_in and reply.status() == 204 {
    expect_safe_entry(@model, changed, rooms.difference(party.rooms))
  }
}

fn Mirror.cancel(edit self, party: Guests) {
  expect_answer(admin().delete("/parties/{party.id}"), @model.cancel(party))
}

fn Mirror.check_in(edit self, party: Guests) {
  reply = arrive(party.id)
  expect_answer(reply, @model.check_in(party))
  if reply.status() == 204 {
    expect_safe_entry(@model, Guests { ..party, is_in: true }, party.rooms)
  }
}

fn Mirror.check_out(edit self, party: Guests) {
  expect_answer(depart(party.id), @model.check_out(party))
}

// Call this once guests have been let into the `entered` rooms of their suite.
fn expect_safe_entry(model: Model, guests: Guests, entered: Set<Text>) {
  expect guests.rooms.all(room => model.holder(room) == guests)
  expect not entered.any(room => model.has_doubtful_way_out(room, guests.rooms))
}

fn Mirror.do_jobs(edit self, jobs: [Job], worker: Worker) {
  for job in jobs {
    match job.door_to {
      some(neighbor) => @report_side(job.room, neighbor, job.action == :open, worker)
      none => @report_cleaning(job.room, true)
    }
  }
}

// The first list of jobs locks and cleans, and the second opens.
fn Mirror.turn_over(edit self, worker: Worker) {
  for _ in 0..2 { @do_jobs(jobs_at(admin(), "/jobs"), worker) }
  for party in @model.by_arrival() { @check_in(party) }
}

// ## Comparing

data Door is json.Json { to: Text, this_side: Text, claimed_by: Int? }
data Times is json.Json { arrives_at: Text, departs_at: Text? }

fn expect_jobs(listed: [Job], wanted: [Job]) {
  expect listed.map(job => json.encode(job)).sorted()
    == wanted.map(job => json.encode(job)).sorted()
  expect listed.map(job => job.place()).is_sorted()
}

fn Model.expect_agreement(self, ana: TestClient) {
  expect_jobs(jobs_at(ana, "/jobs"), @jobs())
  expect_jobs(jobs_at(ana, "/jobs/mine"), @own_jobs(ana_id))
  expect_jobs(jobs_at(admin(), "/jobs/mine"), @own_jobs(admin_id))
  expect ana.get("/spaces").json_at("spaces") == json.encode(@spaces_among(@rooms()))

  for until in [15, 23] {
    expect ana.get("/departures?until={time_at(until)}").json_at("departures")
      == json.encode(@departures(until))
  }

  rooms = ana.get("/rooms")
  for index, room in @rooms() {
    expect rooms.json_at("items.{index}.is_clean") == "{@clean_rooms.has(room)}"
  }

  for room in @rooms() {
    for door in json.decode<List<Door>>(ana.get("/rooms/{room}/doors").json_at("doors")) {
      expect @open_sides.get((room, door.to)) == (door.this_side == "open")
      expect door.claimed_by == @claimants.get((room, door.to))
    }
  }

  // A claimant may unlock the door at any moment.
  for (room, neighbor), _ in @claimants {
    expect @holder(room) is some(party) and @holder(neighbor) == party
  }

  // No room is sold twice, unless to a party from before stays had an end.
  for party in @parties.filter(party => party.end is not none) {
    for room in party.rooms {
      expect @in_the_way(party, room).all(other => other.end is none)
    }
  }

  suites = ana.get("/suites")
  expect suites.int_at("items.size") == @parties.size
  for index, party in @by_arrival() {
    suite = ana.get("/suites/{party.id}")
    expect suite.body == suites.json_at("items.{index}")
    expect suite.json_at("rooms") == json.encode(party.rooms.keys().sorted())
    expect json.decode<Times>(suite.body)
      == Times { arrives_at: time_at(party.hour), departs_at: party.end.map(end => time_at(end)) }
    expect suite.text_at("status") == @status(party)
    if suite.text_at("status") == "released" {
      expect not party.rooms.any(room => @has_doubtful_way_out(room, party.rooms))
    }

    holdups = List.filled_by(suite.int_at("holdups.size"), at => suite.json_at("holdups.{at}"))
    expect holdups.sorted() == @holdups(party).sorted()
  }
}

// ## Generated days

const numbers: List<Text> = ["1", "2", "3", "4", "5"]

type Step =
  | put_room
  | remove_room
  | add_door
  | remove_door
  | report_side
  | open_door
  | claim_side
  | report_claimed_side
  | report_cleaning
  | book
  | book_an_offer
  | rebook
  | give_up_a_room
  | take_next_door
  | cancel
  | check_in
  | check_out
  | do_first_job
  | do_old_list
  | turn_over
  | crash

// The commoner steps are listed again, so that the hotel fills up.
const any_steps: List<Step> =
  Step.all + [:book, :book, :book, :book_an_offer, :add_door, :report_side, :claim_side, :turn_over]

const steps_around_claims: List<Step> = [
  :claim_side,
  :claim_side,
  :report_claimed_side,
  :report_side,
  :turn_over,
  :book,
  :book,
  :book_an_offer,
  :rebook,
  :rebook,
  :give_up_a_room,
  :cancel,
  :check_out,
]

const steps_around_guests: List<Step> = [
  :take_next_door,
  :take_next_door,
  :take_next_door,
  :give_up_a_room,
  :give_up_a_room,
  :rebook,
  :book,
  :claim_side,
  :report_claimed_side,
  :report_side,
  :report_cleaning,
  :report_cleaning,
  :do_first_job,
]

const steps_around_leaving: List<Step> = [
  :give_up_a_room,
  :give_up_a_room,
  :take_next_door,
  :check_out,
  :book,
  :book_an_offer,
  :check_in,
  :report_side,
  :report_cleaning,
  :do_first_job,
  :turn_over,
]

fn pick<T: Copy>(edit rng: Rng, choices: [T]) -> T { choices[rng.below(choices.size)] }

// Each step is about a door and a party that exist, if it can be, since refusals show little.
fn Mirror.take_step(
  edit self,
  steps: [Step],
  staff: [Worker],
  edit rng: Rng,
  edit old_list: List<Job>,
) {
  (room, other) = (pick(edit rng, numbers), pick(edit rng, numbers))
  (near, far) = pick(edit rng, @model.open_sides.keys() + [(room, other)])
  rooms = Set<Text>.of([near, far, room, other][..1 + rng.below(4)])
  hour = 11 + rng.below(8)
  end = hour + 1 + rng.below(2)
  is_so = rng.below(2) == 0
  chosen = copy rng.choice(@model.parties)
  worker = pick(edit rng, staff)
  gives_up = pick(edit rng, [numbers, numbers, numbers, [near, far], []])

  match (pick(edit rng, steps), chosen) {
    (:put_room, _) => @put_room(room, pick(edit rng, [none, some(ana_id), some(bo_id)]))
    (:remove_room, _) => @remove_room(room)
    (:add_door, _) => @add_door(room, other, is_so)
    (:remove_door, _) => @remove_door(near, far)
    (:report_side, _) => @report_side(near, far, is_so, worker)
    (:open_door, _) => {
      @report_side(near, far, true, worker)
      @report_side(far, near, true, worker)
    }
    (:claim_side, _) => {
      listed = sides_to_open(@model.jobs())
      (from, to) = pick(edit rng, listed + listed + sides_to_open(old_list) + [(near, far)])
      @claim_side(from, to, worker)
    }
    (:report_claimed_side, _) => {
      (from, to) = pick(edit rng, @model.claimants.keys() + [(near, far)])
      @report_side(from, to, is_so, worker)
    }
    (:report_cleaning, _) => @report_cleaning(room, is_so)
    (:do_first_job, _) => @do_jobs(jobs_at(admin(), "/jobs").first_items(1), worker)
    (:do_old_list, _) => @do_jobs(replace(edit old_list, jobs_at(admin(), "/jobs")), worker)
    (:turn_over, _) => @turn_over(worker)
    (:crash, _) => {
      kill()
      start([])
    }
    (:book_an_offer, _) => @book_an_offer(rooms.size, hour, end)
    (:book, _) | (_, none) => @book(rooms, hour, end)
    (:rebook, some(party)) => @rebook(party, rooms, hour, end, gives_up)
    (:give_up_a_room, some(party)) => {
      given_up = pick(edit rng, party.rooms.keys())
      kept = party.rooms.filter(number => number != given_up)
      @rebook(party, kept, party.hour, party.end else party.hour + 1, gives_up)
    }
    (:take_next_door, some(party)) => {
      guests = pick(edit rng, @model.parties.filter(staying => staying.is_in) + [party])
      next_door =
        @model.rooms().filter(number => guests.rooms.any(own => @model.has_door(own, number)))
      var wanted = guests.rooms.filter(number => is_so or number != room)
      wanted.put(pick(edit rng, next_door.filter(number => not wanted.has(number)) + [other]))
      @rebook(guests, wanted, guests.hour, guests.end else guests.hour + 1, gives_up)
    }
    (:cancel, some(party)) => @cancel(party)
    (:check_in, some(party)) => @check_in(party)
    (:check_out, some(party)) => @check_out(party)
  }
}

// Returns a ring of three rooms, with a fourth off one corner and a fifth by itself.
fn set_up_hotel(edit rng: Rng, has_open_doors: Bool) -> Mirror {
  var hotel = Mirror {}
  for room in numbers { hotel.put_room(room, pick(edit rng, [ana_id, bo_id])) }
  for (room, neighbor) in [("1", "2"), ("2", "3"), ("3", "1"), ("3", "4")] {
    hotel.add_door(room, neighbor, has_open_doors and rng.below(2) == 0)
  }

  hotel
}

// Adds up to three parties from before stays had an end. They may overlap any others, and may tie.
fn Mirror.add_old_parties(edit self, edit rng: Rng) {
  for _ in 0..rng.below(4) {
    first = rng.below(4)
    rooms = numbers[first..first + 1 + rng.below(4 - first)]
    @book_without_end(rooms, hour: 15 + rng.below(3))
  }
}

// Takes some steps, and then has every party check in and out.
fn Mirror.play_day(edit self, steps: [Step], staff: [Worker], edit rng: Rng) {
  ana = staff[0].client
  var old_list = List<Job>()
  for _ in 0..30 {
    @take_step(steps, staff, edit rng, edit old_list)
    @model.expect_agreement(ana)
  }

  for (room, neighbor) in @model.claimants.keys() { @report_side(room, neighbor, true, manager()) }
  for _ in 0..@model.parties.size {
    @turn_over(manager())
    @model.expect_agreement(ana)
    for party in @model.by_arrival() { @check_out(party) }
  }

  expect @model.parties.is_empty()
}

test "the server agrees with the model, and every party gets its turn" (seed: u64) {
  set_time_limit(120s)
  with_server(() => {
    staff = [housekeeper("ana"), housekeeper("bo"), manager()]
    var rng = random.new(seed), hotel = set_up_hotel(edit rng, has_open_doors: true)
    hotel.add_old_parties(edit rng)
    hotel.play_day(any_steps, staff, edit rng)
  })
}

test "a claimed door stays within one party's rooms, whatever the desk does" (seed: u64) {
  set_time_limit(120s)
  with_server(() => {
    staff = [housekeeper("ana"), housekeeper("bo"), manager()]
    var rng = random.new(seed), hotel = set_up_hotel(edit rng, has_open_doors: false)
    hotel.book(Set.of(numbers[..2 + rng.below(3)]), hour: 15, end: 16)
    hotel.add_old_parties(edit rng)
    hotel.claim_side("1", "2", staff[0])
    hotel.play_day(steps_around_claims, staff, edit rng)
  })
}

test "guests who have checked in get the room next door just when the model says" (seed: u64) {
  set_time_limit(120s)
  with_server(() => {
    staff = [housekeeper("ana"), housekeeper("bo"), manager()]
    var rng = random.new(seed), hotel = set_up_hotel(edit rng, has_open_doors: false)
    for room in numbers { hotel.report_cleaning(room, true) }
    hotel.book(Set.of(numbers[..1]), hour: 12, end: 14)
    hotel.turn_over(manager())
    hotel.book(Set.of(numbers[2..4]), hour: 15, end: 16)
    if rng.below(2) == 0 { hotel.claim_side("3", "4", staff[0]) }
    for (room, neighbor) in hotel.model.open_sides.keys() {
      if rng.below(4) == 0 { hotel.report_side(room, neighbor, true, staff[1]) }
    }

    hotel.play_day(steps_around_guests, staff, edit rng)
  })
}

test "nobody is released beside a door that guests could have left open" (seed: u64) {
  set_time_limit(120s)
  with_server(() => {
    staff = [housekeeper("ana"), housekeeper("bo"), manager()]
    var rng = random.new(seed), hotel = set_up_hotel(edit rng, has_open_doors: false)
    for room in numbers { hotel.report_cleaning(room, true) }
    hotel.book(Set.of(numbers[..1]), hour: 12, end: 14)
    hotel.turn_over(manager())
    hotel.rebook(
      copy hotel.model.parties[0],
      Set.of(numbers[..2 + rng.below(3)]),
      12,
      14,
      gives_up: [],
    )
    hotel.book(Set.of([pick(edit rng, numbers[..4])]), hour: 15, end: 16)
    hotel.play_day(steps_around_leaving, staff, edit rng)
  })
}
