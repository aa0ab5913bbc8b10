import ./sample { Door, corridor }

expect spaces_of(corridor("==|=")) == [["1", "2", "3"], ["4", "5"]]
expect spaces_of(Hotel {}).is_empty()

test "a door with one side open joins nothing" {
  expect spaces_of(corridor("<>")) == [["1"], ["2"], ["3"]]
}

test "a space can be of any length" {
  expect spaces_of(corridor("=".repeat(4_999))).map(space => space.size) == [5_000]
}

test "two rooms share a space just when a guest could walk between them" (doors: [Door; 10]) {
  hotel = sample.five_rooms(doors)
  (spaces, joined) = (spaces_of(hotel), sample.joined_pairs(hotel))
  expect spaces.sum(space => space.size) == 5
  for from, _ in hotel.rooms {
    for to, _ in hotel.rooms {
      expect spaces.any(space => space.has(from) and space.has(to)) == joined.has((from, to))
    }
  }
}
