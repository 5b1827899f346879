// The spec's rule, word for word. It doesn't rely on the rows being in order.
fn model_rows(coats: [Coat]) -> List<List<Coat>> {
  var rows = List<List<Coat>>()
  for coat in coats {
    var arriving: Coat? = coat, child = 0
    while arriving is some(passed) {
      if child == rows.size { rows.push([]) }
      displaced = rows[child].filter(hung => hung > passed).min()
      if displaced is some(size) {
        _ = rows[child].remove(rows[child].find(size) else panic("it was just found"))
      }

      rows[child] = (rows[child] + [passed]).sorted()
      arriving = displaced
      child += 1
    }
  }

  rows
}

test "a coat joins the end of a row that has no larger one" {
  expect Closet.of([2, 4, 6]).rows == [[2, 4, 6]]
}

test "a coat displaces the smallest larger one, all down the family" {
  var closet = Closet.of([8, 5, 7, 2, 4, 9])
  expect closet.rows == [[2, 4, 9], [5, 7], [8]]
  expect closet.hand_down(3) == 3
  expect closet.rows == [[2, 3, 9], [4, 7], [5], [8]]
}

test "a coat of the same size isn't displaced" {
  expect Closet.of([4, 4]).rows == [[4, 4]]
  expect Closet.of([4, 6, 6, 4]).rows == [[4, 4, 6], [6]]
}

test "the family never runs out of children" {
  expect Closet.of([9, 8, 7, 6, 5, 4, 3, 2, 1]).rows.size == 9
}

test "only a row that's longer than the next can give a coat back" {
  closet = Closet.of([7, 4, 5, 1, 2])
  expect closet.rows == [[1, 2], [4, 5], [7]]
  expect [0, 1, 2, 3].map(child => closet.can_take_back(child)) == [false, true, true, false]
  expect not Closet.of([]).can_take_back(0)
}

test "handing down matches the spec's words" (coats: List<Coat>) {
  expect Closet.of(coats).rows == model_rows(coats)
}

test "a backward step restores the earlier closet" (coats: List<Coat>, coat: Coat) {
  var closet = Closet.of(coats)
  child = closet.hand_down(coat)
  expect closet.take_back(child) == coat
  expect closet == Closet.of(coats)
}

test "handing out a coat that was taken back restores the later closet" (coats: List<Coat>) {
  finished = Closet.of(coats)
  for child in 0..finished.rows.size {
    if not finished.can_take_back(child) { continue }
    var closet = copy finished
    coat = closet.take_back(child)
    expect closet.hand_down(coat) == child
    expect closet == finished
  }
}
