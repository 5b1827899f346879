// A helper for tests that try a puzzle's cards in every order.
import ../../closet { Coat }

// Orders that only swap two cards of the same size count as one.
pub fn every_order(cards: [Coat]) -> List<List<Coat>> {
  if cards.is_empty() { return [[]] }
  var orders = List<List<Coat>>()
  for at, card in cards {
    if cards[..at].has(card) { continue }
    for rest in every_order(cards[..at] + cards[at + 1..]) { orders.push([card] + rest) }
  }

  orders
}

expect every_order([1, 2, 2]) == [[1, 2, 2], [2, 1, 2], [2, 2, 1]]
