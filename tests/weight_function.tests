// What the calls ask of a caller's items and weight function.
import balanced { fewest_pieces, split }

unique type Ticket { seats: Int }

test "items needn't be copyable, and each is weighed once, in order" {
  tickets: List<Ticket> = [Ticket { seats: 3 }, Ticket { seats: 1 }, Ticket { seats: 2 }]
  var weighed = List<Int>()
  pieces = split(tickets, 2, ticket => {
    weighed.push(ticket.seats)
    ticket.seats
  })

  expect pieces.map(piece => piece.items.size) == [1, 2]
  expect weighed == [3, 1, 2]
}

test "a weight function may keep state, and its one answer for each item is what counts" {
  items = [7, 7, 7, 7]
  var calls = 0
  pieces = split(items, 2, _ => {
    calls += 1
    calls
  })

  expect pieces.map(piece => (piece.start, piece.weight)) == [(0, 6), (3, 4)]

  var weighed = List<Int>()
  count = fewest_pieces([5, 6, 7, 8], 6, item => {
    weighed.push(item)
    weighed.size
  })

  expect count == 2 and weighed == [5, 6, 7, 8]
}

test "with the option on, each item is still weighed once, in order" {
  var weighed = List<Int>()
  pieces = split([1, 2, 3, 4], 2, item => {
    weighed.push(item)
    weighed.size % 2
  }, weightless_with_previous: true)

  expect pieces.map(piece => piece.start) == [0, 2] and weighed == [1, 2, 3, 4]
}
