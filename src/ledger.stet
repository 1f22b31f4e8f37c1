// Keeps the accounts for one job. The planner chooses which replacements to make, but only this
// module can change a quantity, so its claims hold whatever the planner does.
import ./catalog { Catalog, Listing, Replacement, Row, is_circle }
import ./jobs { Request }
import ./packs { Packing }
import ./parts { PartNumber, Quantity, TooMany, amount }
import ./serials { Serial, is_within }

// A replacement, made `times` over.
pub data Step { row: Row, times: Quantity }

pub spec fn requested(requests: [Request], part: Str) -> Int {
  requests.sum(request => if request.item.part == part { Int(request.item.quantity) } else { 0 })
}

// Each time that a row is used, it takes its old parts, and gives its new ones and its companions.
pub spec fn gain(row: Replacement, part: Str) -> Int {
  amount(row.new_parts, part) + amount(row.companions, part) - amount(row.old_parts, part)
}

pub spec fn gained(steps: [Step], part: Str) -> Int {
  steps.sum(step => step.times * gain(step.row.value, part))
}

// Whether some of these steps' rows, in any order, lead back to where they began.
pub spec fn go_round(steps: [Step]) -> Bool {
  any rows: List<Row> {
    is_circle(rows) and every row in rows {
      any step in steps { identical(step.row, row) }
    }
  }
}

pub type Ledger {
  pub readonly serial: Serial?,
  pub readonly requests: List<Request> = [],
  pub readonly steps: List<Step> = [],
  pub readonly needs: Map<PartNumber, Int> = Map(),
}
  // No replacement is used outside its serial range, or if the table is unsure of it.
  claim every step in @steps {
    is_within(@serial, step.row.serials) and not step.row.is_unsure
  }

  // No part is lost or invented, and no companion is left behind.
  claim every part: PartNumber {
    (@needs.get(part) else 0) == requested(@requests, part) + gained(@steps, part)
  }

  // No replacement takes a part that the job doesn't have.
  claim every _, need in @needs { need >= 0 }

pub fn Ledger.new(take serial: Serial?) -> Ledger { Ledger { serial } }

pub fn Ledger.need(self, part: Str) -> Int { @needs.get(part) else 0 }

pub fn Ledger.request(edit self, request: Request) {
  claim @serial == old @serial and identical(@steps, old @steps)
  claim fails == (old @need(request.item.part) + request.item.quantity > Int.max_value())
  claim @requests == if succeeds { old @requests + [request] } else { old @requests }

  part = request.item.part
  @needs[part] = @need(part).checked_add(request.item.quantity) else fail TooMany { part }
  @requests.push(request)
}

fn Ledger.need_after(self, step: Step, part: Str) -> Int {
  claim if succeeds {
    result == @need(part) + step.times * gain(step.row.value, part)
  }

  row = step.row
  net = i128(amount(row.new_parts, part))
    + amount(row.companions, part)
    - amount(row.old_parts, part)
  Int.of(net * step.times + @need(part)) else fail TooMany { part }
}

pub fn Ledger.replace(edit self, step: Step) {
  proved require is_within(@serial, step.row.serials) and not step.row.is_unsure
  require every part, quantity in step.row.old_parts { step.times <= @need(part) / quantity }

  claim @serial == old @serial and @requests == old @requests
  claim if fails { identical(self, old self) } else { identical(@steps, old @steps + [step]) }

  touched = step.row.old_parts.keys() + step.row.new_parts.keys() + step.row.companions.keys()
  after = touched.map(part => @need_after(step, part))
  spec before = @needs
  for at, part in touched {
    invariant every other: PartNumber {
      (@needs.get(other) else 0)
        == (before.get(other) else 0)
          + if touched[..at].has(other) { step.times * gain(step.row.value, other) } else { 0 }
    }

    @needs[part] = after[at]
  }

  @steps.push(step)
}

pub data Order { part: PartNumber, need: Quantity, listing: Listing, packing: Packing }

// How many pieces of a part the job will use, after the leftovers are put on the shelf.
pub spec fn supplied(orders: [Order], part: Str) -> Int {
  orders.sum(order => {
    if order.part != part { return 0 }
    order.packing.packs * order.listing.pack_size - order.packing.leftover
  })
}

pub fn Ledger.orders(self, supplier: Catalog) -> List<Order> {
  proved require every part, need in @needs { need == 0 or supplier.on_sale.has(part) }

  claim every part: PartNumber {
    supplied(result, part) == requested(@requests, part) + gained(@steps, part)
  }

  claim every order in result {
    supplier.on_sale.get(order.part) == order.listing
      and 0 <= order.packing.leftover < order.listing.pack_size
  }

  claim every order in result { order.need == supplied(result, order.part) }

  // A part is on one line, so that its packs are shared by the whole job.
  claim every i in 0..result.size {
    every j in 0..i { result[j].part != result[i].part }
  }

  var orders = List<Order>()
  for part, need in @needs {
    if need == 0 { continue }
    listing = supplier.on_sale[part]
    orders.push(Order { part, need, listing, packing: packs.cover(need, listing.pack_size) })
  }

  orders
}
