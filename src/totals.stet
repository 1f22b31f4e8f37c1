// Adds up what the jobs need, and makes one order for them all, less what's on the shelf.
import ./catalog { Catalog, Listing }
import ./ledger { Order, TooMany }
import ./packs
import ./parts { Count, PartNumber, Quantity }
import ./shelf { Shelf }

// It has one entry for each part, however many jobs there are. A total may pass 2^63 - 1 here, so
// that the jobs after it are still written.
pub type Totals { pub readonly jobs: Int = 0, needs: Map<PartNumber, i128> = Map() }

// Pieces to take from the shelf. `left` is what stays there before the order arrives.
pub data Pick { part: PartNumber, quantity: Quantity, left: Count, listing: Listing }

pub data Settlement { picks: List<Pick>, orders: List<Order>, new_shelf: Shelf }

pub fn Totals.new() -> Totals { Totals {} }

// Takes what one job would have ordered alone.
pub fn Totals.add_job(edit self, orders: [Order]) {
  @jobs += 1
  for order in orders { @needs.get_or_insert(order.part, 0) += order.need }
}

pub fn Totals.settle(self, supplier: Catalog, old_shelf: Shelf) -> Settlement {
  var picks = List<Pick>(), orders = List<Order>(), new_shelf = old_shelf
  for part, total in @needs {
    whole_need = Int.of(total) else fail TooMany { part }
    listing = supplier.on_sale[part]
    quantity = min(whole_need, old_shelf.count(part))
    left = old_shelf.count(part) - quantity
    if quantity > 0 { picks.push(Pick { part, quantity, left, listing }) }

    need = whole_need - quantity
    if need == 0 {
      new_shelf.counts[part] = left
      continue
    }

    packing = packs.cover(need, listing.pack_size)
    orders.push(Order { part, need, listing, packing })
    new_shelf.counts[part] = packing.leftover
  }

  Settlement { picks, orders, new_shelf }
}
