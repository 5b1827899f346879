test "a flight stops at each hook that changes" {
  earlier = Closet.of([8, 5, 7, 2, 4, 9])
  expect Flight(earlier, 3, 0, :down).stops.map(stop => stop.column) == [1, 0, 0, 0]
  expect Flight(earlier, 3, 0, :down).summary() == "Ada gets 3, Ben 4, Cleo 5, Dev 8."
  expect Flight(earlier, 3, 0, :up).summary() == "Dev gives back 8, Cleo 5, Ben 4, Ada 3."
}

test "every coat is either hanging or in the air" (coats: List<Coat>, coat: Coat, way: Way) {
  var flight = Flight(Closet.of(coats), coat, 0, way)
  while not flight.has_landed() {
    in_the_air = flight.stops[flight.position().0].coat
    expect (flight.hanging().flatten() + [in_the_air]).sorted() == (coats + [coat]).sorted()
    flight.advance()
  }
}
