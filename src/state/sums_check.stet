// The check, made on every change, that no stretch is lost, counted twice or put in the wrong leg.
part of state

// Sums that belong in the truck's leg that touches the window at `start`.
data Share { truck: Text, start: Int, sums: Sums }

// Whether each leg that a change touched holds just the legs that it replaced, and what its own
// windows gained.
fn sums_agree(before: State, after: State) -> Bool {
  var shares = List<Share>(), touched = List<(Text, Leg)>()
  _ = after.legs.all_changes(before.legs, ((truck, _), was, now) => {
    if was is some(leg) { shares.append(before.shares_of(truck, leg)) }
    if now is some(leg) { touched.push((truck, leg)) }
    true
  })

  _ = after.windows.all_changes(before.windows, ((truck, start), was, now) => {
    gain = (now?.fitted else Sums {}).minus(was?.fitted else Sums {})
    if gain == Sums {} { return true }

    // Gains that cancel out leave their leg as it was, so it isn't among the changes above.
    share = Share { truck, start, sums: gain }
    if not share.belongs_in_any(touched) and after.leg_for(truck, start) is some(leg) {
      shares.append(before.shares_of(truck, leg))
      touched.push((truck, leg))
    }

    shares.push(share)
    true
  })

  shares.all(share => share.belongs_in_any(touched)) and touched.all(((truck, leg)) => {
    own = shares.filter(share => share.belongs_in(truck, leg))
    leg.sums() == fit.total(own.map(share => share.sums))
  })
}

// An outdated leg may be split as it's rebuilt, so each of its windows has a share.
fn State.shares_of(self, truck: Str, leg: Leg) -> List<Share> {
  first = window_start(leg.first)
  if not leg.is_outdated { return [Share { truck, start: first, sums: leg.sums() }] }

  var shares = List<Share>()
  for row in @windows.all().under(truck).from((truck, first)).through((truck, leg.last)) {
    sums = row.value().fitted
    if sums != Sums {} { shares.push(Share { truck, start: row.key().1, sums }) }
  }

  shares
}

fn Share.belongs_in(self, truck: Str, leg: Leg) -> Bool {
  @truck == truck and window_start(leg.first) <= @start <= leg.last
}

fn Share.belongs_in_any(self, touched: [(Text, Leg)]) -> Bool {
  touched.any(((truck, leg)) => @belongs_in(truck, leg))
}
