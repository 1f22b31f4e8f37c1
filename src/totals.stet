// Adds up what the jobs need, and makes one order for them all, less what's on the shelf.
import ./catalog { Catalog, Listing }
import ./ledger { Order, supplied }
import ./packs
import ./parts { Count, PartNumber, Quantity, TooMany }
import ./shelf { Shelf }

// It has one entry for each part, however many jobs there are. A total may pass 2^63 - 1 here, so
// that the jobs after it are still written.
pub type Totals { pub readonly jobs: Int = 0, needs: Map<PartNumber, i128> = Map() }
  claim every _, total in @needs { total >= 1 }

// Pieces to take from the shelf. `left` is what stays there before the order arrives.
pub data Pick { part: PartNumber, quantity: Quantity, left: Count, listing: Listing }

pub data Settlement { picks: List<Pick>, orders: List<Order>, new_shelf: Shelf }

spec fn Totals.need(self, part: Str) -> Int {
  if @needs.has(part) { @needs[part] } else { 0 }
}

// How many pieces of a part will arrive, leftovers and all.
spec fn bought(orders: [Order], part: Str) -> Int {
  orders.sum(order => if order.part == part {
    order.packing.packs * order.listing.pack_size
  } else {
    0
  })
}

spec fn picked(picks: [Pick], part: Str) -> Int {
  picks.sum(pick => if pick.part == part { Int(pick.quantity) } else { 0 })
}

pub fn Totals.new() -> Totals {
  claim result.jobs == 0 and every part: PartNumber { result.need(part) == 0 }

  Totals {}
}

// Takes what one job would have ordered alone.
pub fn Totals.add_job(edit self, orders: [Order]) {
  proved require every order in orders { order.need == supplied(orders, order.part) }
  proved require every i in 0..orders.size {
    every j in 0..i { orders[j].part != orders[i].part }
  }

  // Each total grows by just what the job will use, whatever its packs would have left over.
  claim every part: PartNumber {
    @need(part) == (old self).need(part) + supplied(orders, part)
  }

  claim @jobs == old @jobs + 1

  @jobs += 1
  for at, order in orders {
    invariant every part: PartNumber {
      @need(part)
        == (old self).need(part)
          + if orders[..at].any(it => it.part == part) { supplied(orders, part) } else { 0 }
    }

    @needs.get_or_insert(order.part, 0) += order.need
  }
}

pub fn Totals.settle(self, supplier: Catalog, old_shelf: Shelf) -> Settlement {
  claim fails == any _, total in @needs { total > Int.max_value() }

  // The old shelf plus what's ordered is what's needed plus the new shelf.
  claim if succeeds {
    every part: PartNumber {
      old_shelf.count(part) + bought(result.orders, part)
        == @need(part) + result.new_shelf.count(part)
    }
  }

  // As much as possible comes from the shelf, and never more than it has.
  claim if succeeds {
    every part: PartNumber {
      picked(result.picks, part) == min(@need(part), old_shelf.count(part))
    }
  }

  claim if succeeds {
    every pick in result.picks {
      pick.left == old_shelf.count(pick.part) - picked(result.picks, pick.part)
    }
  }

  // With one pack fewer of any part, the jobs would be short.
  claim if succeeds {
    every order in result.orders {
      old_shelf.count(order.part) + bought(result.orders, order.part) - order.listing.pack_size
        < @need(order.part)
    }
  }

  // Each order is in the table's packs, and states the true need and what will be left over.
  claim if succeeds {
    every order in result.orders {
      supplier.on_sale.get(order.part) == order.listing
        and order.packing.packs >= 1
        and order.need == @need(order.part) - old_shelf.count(order.part)
        and order.packing.packs * order.listing.pack_size == order.need + order.packing.leftover
    }
  }

  var picks = List<Pick>(), orders = List<Order>(), new_shelf = old_shelf
  for part, total in @needs {
    invariant every other: PartNumber {
      met = if _rest.has(other) { 0 } else { @need(other) }
      old_shelf.count(other) + bought(orders, other) == met + new_shelf.count(other)
        and picked(picks, other) == min(met, old_shelf.count(other))
        and (met > 0 or bought(orders, other) == 0)
    }

    invariant every pick in picks {
      not _rest.has(pick.part)
        and pick.left == old_shelf.count(pick.part) - picked(picks, pick.part)
    }

    invariant every order in orders {
      not _rest.has(order.part)
        and bought(orders, order.part) == order.packing.packs * order.listing.pack_size
    }

    whole_need = Int.of(total) else fail TooMany { part }
    listing = supplier.on_sale[part]
    quantity = min(whole_need, old_shelf.count(part))
    left = old_shelf.count(part) - quantity
    if quantity > 0 { picks.push(Pick { part, quantity, left, listing }) }

    need = whole_need - quantity
    if need == 0 {
      new_shelf.counts[part] = left
      continue
    }

    packing = packs.cover(need, listing.pack_size)
    orders.push(Order { part, need, listing, packing })
    new_shelf.counts[part] = packing.leftover
  }

  Settlement { picks, orders, new_shelf }
}
