// Plain, slow versions of a sort, to check any request against. They share no code with the
// package.
import lazysort { LazySort, Median }
import ./helpers { fully_sorted }
import ./shapes { Card }

pub type Request =
  | next
  | next_items(u8)
  | next_positions(u8)
  | peek
  | peek_items(u8)
  | peek_positions(u8)
  | nth(u8)
  | smallest(u8)
  | positions(u8, u8)
  | median
  | least
  | greatest

// Drops an item from each end until one or two are left.
fn plain_median(sorted: [Card]) -> Median<Card>? {
  var rest = sorted
  while rest.size > 2 { rest = rest[1..rest.size - 1] }
  Median { lower: try rest.first(), upper: try rest.last() }
}

// Makes a request, and checks its answer against the plain version: a sorted list and a count.
pub fn check<E>(
  edit sort: LazySort<Card>,
  edit taken: Int,
  request: Request,
  before: fn(Card, Card) -> Bool fails E,
) fails E {
  sorted = fully_sorted(sort.items)
  scale = sorted.size / 256 + 1  // This lets a request reach any part of a long list.
  match request {
    :next => {
      found = sort.next(before)
      expect found == sorted.get(taken)
      if taken < sorted.size { taken += 1 }
    }
    :next_items(count) => {
      found = sort.next_items(scale * count, before)
      expect found == sorted[taken..].first_items(scale * count)
      taken += found.size
    }
    :next_positions(count) => {
      found = sort.next_positions(scale * count, before)
      expect found == sorted[taken..].first_items(scale * count).map(card => card.id)
      taken += found.size
    }
    :peek => {
      found = sort.peek(before)
      expect found == sorted.get(taken)
    }
    :peek_items(count) => {
      found = sort.peek_items(scale * count, before)
      expect found == sorted[taken..].first_items(scale * count)
    }
    :peek_positions(count) => {
      found = sort.peek_positions(scale * count, before)
      expect found == sorted[taken..].first_items(scale * count).map(card => card.id)
    }
    :nth(rank) => {
      found = sort.nth(scale * rank, before)
      expect found == sorted.get(scale * rank)
    }
    :smallest(count) => {
      found = sort.smallest(count, before)
      expect found == sorted.first_items(count)
    }
    :positions(from, count) => {
      found = sort.positions(scale * from, count, before)
      expect found
        == sorted[min(scale * from, sorted.size)..].first_items(count).map(card => card.id)
    }
    :median => {
      found = sort.median(before)
      expect found == plain_median(sorted)
    }
    :least => {
      found = sort.least(before)
      expect found == sort.items.filter(card => card.value == sorted[0].value)
    }
    :greatest => {
      found = sort.greatest(before)
      expect found == sort.items.filter(card => card.value == sorted[sorted.size - 1].value)
    }
  }
}

// The plain version of a sort that grows: all that have arrived, and those that haven't been taken.
pub data Model { arrived: List<Card>, waiting: List<Card> }

pub fn Model.arrive(edit self, values: [Int]) -> List<Card> {
  cards = List.filled_by(values.size, at => Card { value: values[at], id: @arrived.size + at })
  @arrived.extend(cards)
  @waiting.extend(cards)
  cards
}

fn Model.next_page(self, count: Int) -> List<Card> {
  copy fully_sorted(@waiting).first_items(count)
}

fn Model.take_page(edit self, count: Int) -> List<Card> {
  page = @next_page(count)
  ids = Set.of(page.map(card => card.id))
  @waiting.retain(card => not ids.has(card.id))
  page
}

pub fn Model.check<E>(
  edit self,
  edit sort: LazySort<Card>,
  request: Request,
  before: fn(Card, Card) -> Bool fails E,
) fails E {
  match request {
    :next => {
      found = sort.next(before)
      expect found == @take_page(1).first()
    }
    :next_items(count) => {
      found = sort.next_items(count, before)
      expect found == @take_page(count)
    }
    :next_positions(count) => {
      found = sort.next_positions(count, before)
      expect found == @take_page(count).map(card => card.id)
    }
    :peek => {
      found = sort.peek(before)
      expect found == @next_page(1).first()
    }
    :peek_items(count) => {
      found = sort.peek_items(count, before)
      expect found == @next_page(count)
    }
    :peek_positions(count) => {
      found = sort.peek_positions(count, before)
      expect found == @next_page(count).map(card => card.id)
    }
    else => {
      var taken: Int = sort.taken
      check(edit sort, edit taken, request, before)
    }
  }
}
