// The items that a request has found to be next, to be read as one position, as all of their
// positions, or as copies.

import ./order as orders { Order }

// With no latecomers a page is some settled ranks of the sort's order, and needs no list.
pub type Page = ranks(from: Size, to: Size) | drawn(positions: List<Int>)

pub inline fn Page.first(self, order: Order) -> Int {
  proved require @is_settled_in(order), @size() > 0
  claim result == @position(order, 0)

  match self {
    :ranks(from, _) => order.position(from)
    :drawn(positions) => positions[0]
  }
}

pub inline fn Page.into_positions(take self, order: Order) -> List<Int> {
  proved require @is_settled_in(order)
  claim result.size == @size() and every at in 0..@size() { result[at] == @position(order, at) }

  match take self {
    :ranks(from, to) => List.filled_by(to - from, at => order.position(from + at))
    :drawn(positions) => positions
  }
}

pub inline fn Page.copies<T: Copy>(self, order: Order, items: [T]) -> List<T> {
  proved require @is_well_formed(order, items.size)
  claim result.size == @size()
    and every at in 0..@size() { identical(result[at], items[@position(order, at)]) }

  match self {
    :ranks(from, to) => order.items_between(items, from, to)
    :drawn(positions) => positions.map(position => items[position])
  }
}

// The claims above are written in terms of these definitions, which are never compiled.

pub spec fn Page.size(self) -> Int {
  match self {
    :ranks(from, to) => to - from
    :drawn(positions) => positions.size
  }
}

// The position of the item at this index of the page, or -1 if there's none.
pub spec fn Page.position(self, order: Order, at: Int) -> Int {
  match self {
    :ranks(from, _) => order.found(from + at) else -1
    :drawn(positions) => positions.get(at) else -1
  }
}

// Whether this order knows the position of each rank that the page has.
pub spec fn Page.is_settled_in(self, order: Order) -> Bool {
  order.is_laid_out()
    and if self is :ranks(from, to) {
      from <= to and every rank in from..to { order.found(rank) is not none }
    }
}

// Whether each index of the page has the position of an item.
pub spec fn Page.is_well_formed(self, order: Order, item_count: Int) -> Bool {
  order.is_well_formed(item_count)
    and @is_settled_in(order)
    and (if self is :ranks(_, to) { to <= item_count })
    and every at in 0..@size() { 0 <= @position(order, at) < item_count }
}
