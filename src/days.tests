// Generates days in a small hotel, and plays them on both the server and the model.
import keys { KeyChecks }
import random { Rng }
import server/scenarios { kill, start }
import ./invariants { expect_no_harm }
import ./mirror { Mirror, Worker, housekeeper, manager }
import ./model { Job, sides_to_open }
import ./scene { admin, jobs_at, with_server }

with scenarios
with Keys, KeyChecks = scene.fake_keys()

const ana_id = 2
const bo_id = 3

const numbers: List<Text> = ["1", "2", "3", "4", "5"]

type Step =
  | put_room
  | remove_room
  | add_door
  | remove_door
  | report_side
  | open_door
  | claim_side
  | report_claimed_side
  | report_cleaning
  | book
  | book_an_offer
  | rebook
  | give_up_a_room
  | take_next_door
  | cancel
  | check_in
  | check_out
  | do_first_job
  | do_old_list
  | turn_over
  | crash

// The commoner steps are listed again, so that the hotel fills up.
const any_steps: List<Step> =
  Step.all + [:book, :book, :book, :book_an_offer, :add_door, :report_side, :claim_side, :turn_over]

const steps_around_claims: List<Step> = [
  :claim_side,
  :claim_side,
  :report_claimed_side,
  :report_side,
  :turn_over,
  :book,
  :book,
  :book_an_offer,
  :rebook,
  :rebook,
  :give_up_a_room,
  :cancel,
  :check_out,
]

const steps_around_guests: List<Step> = [
  :take_next_door,
  :take_next_door,
  :take_next_door,
  :give_up_a_room,
  :give_up_a_room,
  :rebook,
  :book,
  :claim_side,
  :report_claimed_side,
  :report_side,
  :report_cleaning,
  :report_cleaning,
  :do_first_job,
]

const steps_around_leaving: List<Step> = [
  :give_up_a_room,
  :give_up_a_room,
  :take_next_door,
  :check_out,
  :book,
  :book_an_offer,
  :check_in,
  :report_side,
  :report_cleaning,
  :do_first_job,
  :turn_over,
]

fn pick<T: Copy>(edit rng: Rng, choices: [T]) -> T { choices[rng.below(choices.size)] }

// Each step is about a door and a party that exist, if it can be, since refusals show little.
fn Mirror.take_step(
  edit self,
  steps: [Step],
  staff: [Worker],
  edit rng: Rng,
  edit old_list: List<Job>,
) {
  (room, other) = (pick(edit rng, numbers), pick(edit rng, numbers))
  (near, far) = pick(edit rng, @model.open_sides.keys() + [(room, other)])
  rooms = Set<Text>.of([near, far, room, other][..1 + rng.below(4)])
  hour = 11 + rng.below(8)
  end = hour + 1 + rng.below(2)
  is_so = rng.below(2) == 0
  chosen = copy rng.choice(@model.parties)
  worker = pick(edit rng, staff)
  gives_up = pick(edit rng, [numbers, numbers, numbers, [near, far], []])

  match (pick(edit rng, steps), chosen) {
    (:put_room, _) => @put_room(room, pick(edit rng, [none, some(ana_id), some(bo_id)]))
    (:remove_room, _) => @remove_room(room)
    (:add_door, _) => @add_door(room, other, is_so)
    (:remove_door, _) => @remove_door(near, far)
    (:report_side, _) => @report_side(near, far, is_so, worker)
    (:open_door, _) => {
      @report_side(near, far, true, worker)
      @report_side(far, near, true, worker)
    }
    (:claim_side, _) => {
      listed = sides_to_open(@model.jobs())
      (from, to) = pick(edit rng, listed + listed + sides_to_open(old_list) + [(near, far)])
      @claim_side(from, to, worker)
    }
    (:report_claimed_side, _) => {
      (from, to) = pick(edit rng, @model.claimants.keys() + [(near, far)])
      @report_side(from, to, is_so, worker)
    }
    (:report_cleaning, _) => @report_cleaning(room, is_so)
    (:do_first_job, _) => @do_jobs(jobs_at(admin(), "/jobs").first_items(1), worker)
    (:do_old_list, _) => @do_jobs(replace(edit old_list, jobs_at(admin(), "/jobs")), worker)
    (:turn_over, _) => @turn_over(worker)
    (:crash, _) => {
      kill()
      start([])
    }
    (:book_an_offer, _) => @book_an_offer(rooms.size, hour, end)
    (:book, _) | (_, none) => @book(rooms, hour, end)
    (:rebook, some(party)) => @rebook(party, rooms, hour, end, gives_up)
    (:give_up_a_room, some(party)) => {
      given_up = pick(edit rng, party.rooms.keys())
      kept = party.rooms.filter(number => number != given_up)
      @rebook(party, kept, party.hour, party.end else party.hour + 1, gives_up)
    }
    (:take_next_door, some(party)) => {
      guests = pick(edit rng, @model.parties.filter(staying => staying.is_in) + [party])
      next_door =
        @model.rooms().filter(number => guests.rooms.any(own => @model.has_door(own, number)))
      var wanted = guests.rooms.filter(number => is_so or number != room)
      wanted.put(pick(edit rng, next_door.filter(number => not wanted.has(number)) + [other]))
      @rebook(guests, wanted, guests.hour, guests.end else guests.hour + 1, gives_up)
    }
    (:cancel, some(party)) => @cancel(party)
    (:check_in, some(party)) => @check_in(party)
    (:check_out, some(party)) => @check_out(party)
  }
}

// Returns a ring of three rooms, with a fourth off one corner and a fifth by itself.
fn set_up_hotel(edit rng: Rng, has_open_doors: Bool) -> Mirror {
  var hotel = Mirror {}
  for room in numbers { hotel.put_room(room, pick(edit rng, [ana_id, bo_id])) }
  for (room, neighbor) in [("1", "2"), ("2", "3"), ("3", "1"), ("3", "4")] {
    hotel.add_door(room, neighbor, has_open_doors and rng.below(2) == 0)
  }

  hotel
}

// Adds up to three parties from before stays had an end. They may overlap any others, and may tie.
fn Mirror.add_old_parties(edit self, edit rng: Rng) {
  for _ in 0..rng.below(4) {
    first = rng.below(4)
    rooms = numbers[first..first + 1 + rng.below(4 - first)]
    @book_without_end(rooms, hour: 15 + rng.below(3))
  }
}

// Cleans every room, and checks a party in to the first.
fn Mirror.add_guests(edit self) {
  for room in numbers { @report_cleaning(room, true) }
  @book(Set.of(numbers[..1]), hour: 12, end: 14)
  @turn_over(manager())
}

// Takes some steps, and then has every party check in and out.
fn Mirror.play_day(edit self, steps: [Step], staff: [Worker], edit rng: Rng) {
  var old_list = List<Job>()
  for _ in 0..30 {
    @take_step(steps, staff, edit rng, edit old_list)
    @expect_agreement(staff[0])
    expect_no_harm(@model)
  }

  for (room, neighbor) in @model.claimants.keys() { @report_side(room, neighbor, true, manager()) }
  for _ in 0..@model.parties.size {
    @turn_over(manager())
    @expect_agreement(staff[0])
    expect_no_harm(@model)
    for party in @model.by_arrival() { @check_out(party) }
  }

  expect @model.parties.is_empty()
}

// Starts a server, sets up its hotel, has `prepare` add to that, and then plays a day there.
fn try_day(
  seed: u64,
  steps: [Step],
  has_open_doors: Bool,
  prepare: fn(edit Mirror, [Worker], edit Rng),
) {
  with_server(() => {
    staff = [housekeeper("ana"), housekeeper("bo"), manager()]
    var rng = random.new(seed), hotel = set_up_hotel(edit rng, has_open_doors)
    prepare(edit hotel, staff, edit rng)
    hotel.play_day(steps, staff, edit rng)
  })
}

test "the server agrees with the model, and every party gets its turn" (seed: u64) {
  set_time_limit(120s)
  try_day(seed, any_steps, has_open_doors: true, (hotel, _, rng) => hotel.add_old_parties(edit rng))
}

test "a claimed door stays within one party's rooms, whatever the desk does" (seed: u64) {
  set_time_limit(120s)
  try_day(seed, steps_around_claims, has_open_doors: false, (hotel, staff, rng) => {
    hotel.book(Set.of(numbers[..2 + rng.below(3)]), hour: 15, end: 16)
    hotel.add_old_parties(edit rng)
    hotel.claim_side("1", "2", staff[0])
  })
}

test "guests who have checked in get the room next door just when the model says" (seed: u64) {
  set_time_limit(120s)
  try_day(seed, steps_around_guests, has_open_doors: false, (hotel, staff, rng) => {
    hotel.add_guests()
    hotel.book(Set.of(numbers[2..4]), hour: 15, end: 16)
    if rng.below(2) == 0 { hotel.claim_side("3", "4", staff[0]) }
    for (room, neighbor) in hotel.model.open_sides.keys() {
      if rng.below(4) == 0 { hotel.report_side(room, neighbor, true, staff[1]) }
    }
  })
}

test "nobody is released beside a door that guests could have left open" (seed: u64) {
  set_time_limit(120s)
  try_day(seed, steps_around_leaving, has_open_doors: false, (hotel, _, rng) => {
    hotel.add_guests()
    guests = copy hotel.model.parties[0]
    hotel.rebook(guests, Set.of(numbers[..2 + rng.below(3)]), hour: 12, end: 14, gives_up: [])
    hotel.book(Set.of([pick(edit rng, numbers[..4])]), hour: 15, end: 16)
  })
}
