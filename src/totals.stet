// Adds up what the jobs need, and makes one order for them all.
import ./catalog { Catalog }
import ./ledger { Order, TooMany }
import ./packs
import ./parts { PartNumber }

// It has one entry for each part, however many jobs there are. A total may pass 2^63 - 1 here, so
// that the jobs after it are still written.
pub type Totals { pub readonly jobs: Int = 0, needs: Map<PartNumber, i128> = Map() }

pub data Settlement { orders: List<Order> }

pub fn Totals.new() -> Totals { Totals {} }

// Takes what one job would have ordered alone.
pub fn Totals.add_job(edit self, orders: [Order]) {
  @jobs += 1
  for order in orders { @needs.get_or_insert(order.part, 0) += order.need }
}

pub fn Totals.settle(self, supplier: Catalog) -> Settlement {
  var orders = List<Order>()
  for part, total in @needs {
    need = Int.of(total) else fail TooMany { part }
    listing = supplier.on_sale[part]
    orders.push(Order { part, need, listing, packing: packs.cover(need, listing.pack_size) })
  }

  Settlement { orders }
}
