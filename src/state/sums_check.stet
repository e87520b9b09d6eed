// The check, made on every change, that no stretch is lost, counted twice or put in the wrong leg.
part of state

// Sums that belong in the truck's leg that touches the window at `start`.
data Share { truck: Text, start: Int, sums: Sums }

// Whether each leg that a change touched holds just the legs that it replaced, and what its own
// windows gained.
fn sums_agree(before: State, after: State) -> Bool {
  var shares = List<Share>(), touched = List<(Text, Leg)>()
  each_change(before.legs, after.legs, ((truck, _), was, now) => {
    if was is some(leg) { shares.append(before.shares_of(truck, leg)) }
    if now is some(leg) { touched.push((truck, leg)) }
  })

  for gain in window_gains(before, after) {
    // Gains that cancel out leave their leg as it was, so it isn't among the changes above.
    if not gain.belongs_in_any(touched)
        and after.leg_touching(gain.truck, gain.start) is some(leg) {
      shares.append(before.shares_of(gain.truck, leg))
      touched.push((gain.truck, leg))
    }

    shares.push(gain)
  }

  shares.all(share => share.belongs_in_any(touched))
    and touched.all(((truck, leg)) => leg.sums() == total_for(truck, leg, shares))
}

// A table can't list its changed rows, and shows them only to a test. So this is a test that
// every row passes.
fn each_change<Row: Equal + Copy + Owned + store.DiskRow>(
  before: store.Table<RowKey, Row, store.OnDisk>,
  after: store.Table<RowKey, Row, store.OnDisk>,
  visit: fn(RowKey, Row?, Row?),
) {
  _ = after.all_changes(before, (key, was, now) => {
    visit(key, was, now)
    true
  })
}

// A gain is negative if a late reading spoiled a stretch.
fn window_gains(before: State, after: State) -> List<Share> {
  var gains = List<Share>()
  each_change(before.windows, after.windows, ((truck, start), was, now) => {
    sums = (now?.fitted else Sums {}).minus(was?.fitted else Sums {})
    if sums != Sums {} { gains.push(Share { truck, start, sums }) }
  })

  gains
}

// An outdated leg may be split as it's rebuilt, so each of its windows has a share.
fn State.shares_of(self, truck: Str, leg: Leg) -> List<Share> {
  if not leg.is_outdated {
    return [Share { truck, start: window_start(leg.first), sums: leg.sums() }]
  }

  var shares = List<Share>()
  for row in windows_of(@windows, truck, leg) {
    sums = row.value().fitted
    if sums != Sums {} { shares.push(Share { truck, start: row.key().1, sums }) }
  }

  shares
}

fn total_for(truck: Str, leg: Leg, shares: [Share]) -> Sums {
  fit.total(shares.filter(share => share.belongs_in(truck, leg)).map(share => share.sums))
}

fn Share.belongs_in(self, truck: Str, leg: Leg) -> Bool {
  @truck == truck and window_start(leg.first) <= @start <= leg.last
}

fn Share.belongs_in_any(self, touched: [(Text, Leg)]) -> Bool {
  touched.any(((truck, leg)) => @belongs_in(truck, leg))
}
