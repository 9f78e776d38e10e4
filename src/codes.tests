import ./fixtures { history_of }

test "an own page's next use is found at any distance" {
  distance = each(2, near, near + 1, 70_000)
  accesses =
    history_of([u16(2), 4] + List.filled(distance - 2, u16(7)) + [u16(2), 7, 4], 9).accesses
  expect (accesses.next_use(0), accesses.next_use(1)) == (distance, distance + 2)
  expect accesses.next_use(distance) == nowhere and accesses.shared_page(distance + 1) == 3
  expect accesses.longest_distance > distance
}

test "shared pages with long names follow the short ones, however many there are" {
  places: List<u32> = [0, 4094, 4095, 16_377, 16_378, 70_000, 0, 70_000]
  var slots = Slots { items: List.filled(40 * places.size, u16(0)) }
  for at, place in places { slots.set_long(40 * at, place, true) }
  var scratch = Scratch {}
  accesses = Codes.new(slots, 5, 1, edit scratch).0
  for at, place in places { expect accesses.shared_page(40 * at) == 5 + place }
}
