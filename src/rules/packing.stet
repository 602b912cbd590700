// How many copies the pockets will need, and how one brochure's stock is shared among the routes.
import sql { Row }
import ./pickup { Rate }

// The copies that a pocket will have room for, so many open `days` after it was left with `usable`
// ones.
pub fn room_after(capacity: Size, usable: Size, days: Size, rate: Rate?) -> Size {
  claim max(capacity - usable, 0) <= result <= capacity
  claim if rate is none {
    result == if days == 0 { max(capacity - usable, 0) } else { capacity }
  }

  // It's enough to fill the pocket, and one copy fewer wouldn't be.
  claim if rate is some(known) {
    spec replaced = usable + result - capacity
    (result == capacity or replaced * known.days >= known.copies * days)
      and (result == 0 or (replaced - 1) * known.days < known.copies * days)
  }

  expected_taken = match rate {
    some(known) => (known.copies * days).ceil_div(known.days)
    none => if days == 0 { 0 } else { usable }  // For all we know, it'll be empty.
  }

  max(capacity - max(usable - expected_taken, 0), 0)
}

pub type BundleSize = Int where 1 <= it <= 100_000

// An edition's stock.
pub data Supply { edition_id: Int, bundle_size: BundleSize, in_stock: Size, is_withdrawn: Bool }
pub Supply is Row

// How many bundles of one edition each route gets.
pub type Allotment { pub readonly supply: Supply, pub readonly bundles: List<Size> }
  claim not @supply.is_withdrawn
  claim @bundles.sum() * @supply.bundle_size <= @supply.in_stock

pub fn Allotment.copies(self, route: Size) -> Size {
  claim result % @supply.bundle_size == 0 and result / @supply.bundle_size == @bundles[route]

  @bundles[route] * @supply.bundle_size
}

spec fn Allotment.uses_every_bundle(self) -> Bool {
  (@bundles.sum() + 1) * @supply.bundle_size > @supply.in_stock
}

pub spec fn sent_to(route: Int, allotments: [Allotment]) -> Int {
  allotments.sum(each => (each.bundles.get(route) else 0) * each.supply.bundle_size)
}

// Either the route gets nothing, or it has a bundle without which it would go short.
spec fn is_within_a_bundle(route: Int, need: Int, allotments: [Allotment]) -> Bool {
  sent = sent_to(route, allotments)
  sent == 0 or any each in allotments {
    (each.bundles.get(route) else 0) > 0 and sent - each.supply.bundle_size < need
  }
}

pub data Plan { allotments: List<Allotment>, short_by: List<Size> }

// `needs` has the copies that each route needs. Editions are used up in the order given.
pub fn pack(supplies: [Supply], needs: [Size]) -> Plan {
  claim result.allotments.map(each => each.supply) == supplies.filter(each => not each.is_withdrawn)
  claim result.short_by.size == needs.size
  claim every route in 0..needs.size {
    result.short_by[route] == max(needs[route] - sent_to(route, result.allotments), 0)
  }

  // A route only goes short if there isn't a whole bundle left to give it.
  claim every route in 0..needs.size {
    if result.short_by[route] > 0 {
      every each in result.allotments { each.uses_every_bundle() }
    }
  }

  // A route gets under a bundle more than it needs, so one that needs nothing gets nothing.
  claim every each in result.allotments { each.bundles.size == needs.size }
  claim every route in 0..needs.size { is_within_a_bundle(route, needs[route], result.allotments) }

  // An edition is only packed once those before it have been used up.
  claim every later, each in result.allotments {
    every earlier in 0..later {
      every route in 0..needs.size {
        if each.bundles[route] > 0 { result.allotments[earlier].uses_every_bundle() }
      }
    }
  }

  var allotments = List<Allotment>(), short_by: List<Size> = copy needs
  for supply in supplies {
    if not supply.is_withdrawn { allotments.push(allot(supply, edit short_by)) }
  }

  Plan { allotments, short_by }
}

// Gives out one edition, and takes what each route gets off its need.
fn allot(supply: Supply, edit needs: List<Size>) -> Allotment {
  proved require not supply.is_withdrawn
  claim result.supply == supply
  claim result.bundles.size == needs.size == (old needs).size
  claim every route in 0..needs.size {
    needs[route] == max((old needs)[route] - result.bundles[route] * supply.bundle_size, 0)
  }

  claim every route in 0..needs.size {
    if needs[route] > 0 { result.uses_every_bundle() }
  }

  // No route carries a bundle that it could do without.
  claim every route in 0..needs.size {
    (result.bundles[route] - 1) * supply.bundle_size < (old needs)[route]
  }

  // If any route goes short, each has its part of the bundles, going by how many it needed.
  claim every route in 0..needs.size {
    spec wanted = (old needs).map(need => need.ceil_div(supply.bundle_size))
    spec available = supply.in_stock / supply.bundle_size
    if available < wanted.sum() {
      is_fair(result.bundles[route], available, wanted[route], wanted.sum())
    }
  }

  wanted: List<Size> = needs.map(need => need.ceil_div(supply.bundle_size))
  bundles = share(supply.in_stock / supply.bundle_size, wanted)
  needs =
    List.filled_by(needs.size, route => max(needs[route] - bundles[route] * supply.bundle_size, 0))
  Allotment { supply, bundles }
}

// If there aren't enough bundles, each route is within one of its exact part of them.
fn share(available: Size, wanted: [Size]) -> List<Size> {
  claim result.size == wanted.size
  claim result.sum() == min(available, wanted.sum())
  claim every route in 0..wanted.size { result[route] <= wanted[route] }
  claim if available >= wanted.sum() { result == wanted }
  claim every route in 0..wanted.size {
    if available < wanted.sum() {
      is_fair(result[route], available, wanted[route], wanted.sum())
    }
  }

  total = wanted.sum()
  if available >= total { return wanted }

  // It's the running total that's rounded up, so the roundings can't pile up against the last
  // routes.
  var shares = List<Size>(), extra = 0
  for at, want in wanted {
    invariant shares.size == at and 0 <= extra < total
    invariant shares.sum() * total == available * wanted[..at].sum() + extra
    invariant every route in 0..at {
      shares[route] <= wanted[route] and is_fair(shares[route], available, wanted[route], total)
    }

    given = (available * want - extra).ceil_div(total)
    shares.push(given)
    extra += given * total - available * want
  }

  shares
}

// Whether `given` is less than one away from `available * wanted / all_wanted`.
spec fn is_fair(given: Int, available: Int, wanted: Int, all_wanted: Int) -> Bool {
  (given - 1) * all_wanted < available * wanted < (given + 1) * all_wanted
}
