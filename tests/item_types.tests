// Items that can't be copied, and items that are borrowed.
import lazysort { LazySort }
import ./helpers { Ticket, is_cheaper }
import ./shapes { Shape }

test "items that can't be copied are read by their positions" {
  var tickets =
    LazySort<Ticket>.new([Ticket { holder: "Ann", price: 9 }, Ticket { holder: "Bo", price: 4 }])
  cheapest_first = tickets.positions(0, 2, is_cheaper)
  expect cheapest_first.map(position => tickets.items[position].holder) == ["Bo", "Ann"]
}

test "items that can't be copied are looked at by position" {
  var sort = LazySort([9, 4, 6].map(price => Ticket { price }))
  expect sort.peek_positions(2, is_cheaper) == [1, 2]
  expect sort.next_positions(1, is_cheaper) == [1]
  expect sort.into_items().map(ticket => ticket.price) == [9, 4, 6]
}

test "items that can't be copied are added, taken by position and given back" {
  var sort = LazySort([9, 4, 6].map(price => Ticket { price }))
  expect sort.next_positions(1, is_cheaper) == [1]
  sort.add(Ticket { price: 2 })
  sort.add_items([Ticket { price: 6 }])
  expect sort.next_positions(3, is_cheaper) == [3, 2, 4]
  expect sort.into_items().map(ticket => ticket.price) == [9, 4, 6, 2, 6]
}

fn redeem(take ticket: Ticket) -> Text { ticket.holder }

test "the cheapest of some items that can't be copied can be had back, and used up" {
  var tickets =
    LazySort<Ticket>.new([Ticket { holder: "Ann", price: 9 }, Ticket { holder: "Bo", price: 4 }])
  cheapest = tickets.positions(0, 1, is_cheaper)[0]
  var unsold = tickets.into_items()
  expect redeem(unsold.remove(cheapest)) == "Bo"
}

test "whichever pages were read, each item that can't be copied comes back at its position" (
  shape: Shape,
  size: u8,
  pages: List<(u8, u8)>,
) {
  cards = shape.cards(2 * Int(size))
  var tickets = LazySort(cards.map(card => Ticket { holder: "{card.id}", price: card.value }))
  for (from, count) in pages { _ = tickets.positions(from, count, is_cheaper) }

  var holders = List<Text>()
  for ticket in take tickets.into_items() { holders.push(redeem(ticket)) }
  expect holders == cards.map(card => "{card.id}")
}

test "items may be borrowed" {
  text: Text = "pear fig apple"
  var words = LazySort(text.words().list())
  expect words.next((a, b) => a < b) == "apple"
  expect words.next_items(5, (a, b) => a < b) == ["fig", "pear"]
}

test "borrowed items can be added too" {
  text: Text = "pear fig apple kiwi"
  var words = LazySort(text[..8].words().list())
  expect words.next((a, b) => a < b) == "fig"
  words.add(text[9..14])
  words.add_items(text[15..].words().list())
  expect words.next_items(5, (a, b) => a < b) == ["apple", "kiwi", "pear"]
}
