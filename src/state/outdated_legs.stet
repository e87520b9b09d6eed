// Rebuilds a leg that the first version saved, once new readings reach it.
part of state

// Returns the legs near a piece, once any that are outdated have been rebuilt. As they were, they'd
// lack their quarters, and a creep at their ends could join them across a cargo stop.
fn State.current_legs_near(edit self, truck: Str, piece: Leg) -> List<Leg> {
  claim identical(@windows, old @windows)
  claim if (old self).is_valid() {
    identical(self, old self) and are_just_the_near(@legs, truck, piece, result)
  }

  near = legs_near(@legs, truck, piece)
  if not near.any(leg => leg.is_outdated) { return near }

  for leg in near {
    if leg.is_outdated { @rebuild(truck, leg) }
  }

  legs_near(@legs, truck, piece)
}

// Replaces a leg with those that its windows make today, of which there may be none or several.
fn State.rebuild(edit self, truck: Str, outdated: Leg) {
  claim identical(@windows, old @windows)

  var rebuilt = List<Leg>()
  for row in windows_of(@windows, truck, outdated) {
    known = row.value()
    piece = legs.of_window(known.window.readings, known.fitted) else continue
    add_to_quarter(edit @quarters, truck, piece.first, known.fitted)
    if edit rebuilt.last() is some(leg) and not leg.is_apart_from(piece) {
      leg = leg.join(piece)
    } else {
      rebuilt.push(piece)
    }
  }

  @legs.remove((truck, outdated.first))
  for edit leg in rebuilt {
    leg.best_quarter = find_best_quarter(@quarters, truck, leg)
    @legs.insert((truck, leg.first), leg)
  }
}
