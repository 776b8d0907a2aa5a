// The orders that a lane's heights can come in. There are at most 720, so they can all be tried.
import ./ranges { Range }
import ./track { is_full_set }

pub fn all_orders(size: Size) -> List<List<Int>> {
  claim every order in result { order.size == size }
  claim every lane: List<Int> {
    if is_full_set(lane, size) { result.has(lane) }
  }

  var orders: List<List<Int>> = [[]]
  for length in 0..size {
    longer = lengthened(orders, size)

    // Every lane begins with one of these, since its next height is one that it hasn't used.
    prove every lane: List<Int> {
      if is_full_set(lane, size) {
        any order in longer { order == lane[..length + 1] }
      }
    } by {
      if orders.first_where(it => it == lane[..length]) is some(start) {
        prove 1 <= lane[length] <= size and not start.has(lane[length])
      }
    }

    orders = longer
  }

  orders
}

// Each order, with each height that it lacks put on its end.
fn lengthened(orders: [List<Int>], size: Size) -> List<List<Int>> {
  claim every longer in result {
    any order in orders { longer.size == order.size + 1 }
  }

  claim every order in orders {
    every height in 1..=size {
      order.has(height) or any longer in result { longer == order + [height] }
    }
  }

  var longer = List<List<Int>>()
  for order in orders {
    for height in 1..=size {
      if not order.has(height) { longer.push(order + [height]) }
    }
  }

  longer
}

pub spec fn lies_in(order: [Int], lane: [Range]) -> Bool {
  order.size == lane.size and every column in 0..lane.size { lane[column].has(order[column]) }
}

// The narrowest ranges that have room for each order that the lane has room for now. Returns none
// if there's no such order.
pub fn drawn_in(lane: [Range], orders: [List<Int>]) -> List<Range>? {
  require orders.all(order => order.size == lane.size)
  claim if result is some(narrower) {
    narrower.size == lane.size
      and every column in 0..lane.size { lane[column].spans(narrower[column]) }
  }

  claim every order in orders {
    if lies_in(order, lane) { result is some(narrower) and lies_in(order, narrower) }
  }

  first = try orders.find_where(order => has_room(lane, order))
  var narrower = orders[first].map(Range.exactly)
  for order in orders[first..] {
    if not has_room(lane, order) { continue }
    for column, height in order {
      range = narrower[column]
      if not range.has(height) {
        narrower[column] = Range { low: min(range.low, height), high: max(range.high, height) }
      }
    }
  }

  narrower
}

pub fn has_room(lane: [Range], order: [Int]) -> Bool {
  claim if order.size == lane.size { result == lies_in(order, lane) }

  for column, range in lane {
    if not range.has(order[column]) { return false }
  }

  true
}
