test "a pocket needs what the public will have taken, up to its capacity" {
  rate = Rate { copies: 35, days: 10 }
  expect [0, 1, 10, 100].map(days => room_after(100, 80, days, rate)) == [20, 24, 55, 100]
  expect [0, 1].map(days => room_after(100, 80, days, none)) == [20, 100]
  expect room_after(100, 150, 10, rate) == 0
}

fn edition(edition_id: Int, bundle_size: BundleSize, in_stock: Size) -> Supply {
  Supply { edition_id, bundle_size, in_stock, is_withdrawn: false }
}

test "needs are rounded up to whole bundles" {
  plan = pack([edition(1, 25, 1000)], [0, 1, 25, 26])
  expect plan.allotments[0].bundles == [0, 1, 1, 2] and plan.short_by == [0, 0, 0, 0]
}

test "scarce bundles are shared in proportion, and loose copies stay behind" {
  plan = pack([edition(1, 25, 124)], [50, 0, 150])
  expect plan.allotments[0].bundles == [1, 0, 3] and plan.short_by == [25, 0, 75]
}

test "many small routes can't round a large one out of its share" {
  needs: List<Size> = [25, 25, 25, 25, 25, 25, 25, 25, 200]
  expect pack([edition(1, 25, 200)], needs).allotments[0].bundles == [1, 0, 1, 0, 1, 0, 1, 0, 4]
}

test "the older edition goes first, unless it's withdrawn" {
  (spring, summer) = (edition(1, 25, 50), edition(2, 40, 400))
  expect pack([spring, summer], [100]).allotments.map(each => each.copies(0)) == [50, 80]

  plan = pack([Supply { ..spring, is_withdrawn: true }, summer], [100])
  expect plan.allotments.map(each => (each.supply.edition_id, each.copies(0))) == [(2, 120)]
  expect pack([], [100]).short_by == [100]
}

type Few = Int where 0 <= it <= 300

test "what a route gets and what it's short of cover its need, with under a bundle to spare" (
  editions: List<(Few, Few, Bool)>,
  needs: List<Few>,
) {
  supplies = editions.map(((size, in_stock, is_withdrawn)) => {
    Supply { edition_id: 1, bundle_size: size + 1, in_stock, is_withdrawn }
  })

  plan = pack(supplies, needs.map(need => Size(need)))
  for route, need in needs {
    sent = plan.allotments.sum(each => each.copies(route))
    expect plan.short_by[route] == max(need - sent, 0)
    if plan.allotments.last_where(each => each.bundles[route] > 0) is some(last) {
      expect sent - last.supply.bundle_size < need
    }
  }
}
