// What a screw's line has to say, in terms of the plain simulation.
part of comparison

// The screw's line is about the fall from this height.
spec fn covers(climb: Route, screw: Screw, feet: Height) -> Bool {
  feet <= climb.top and climb.is_highest_clipped(screw, feet)
}

// None of the screw's falls is longer, and one is this long unless that's zero.
spec fn is_longest(length: F32, climb: Route, screw: Screw) -> Bool {
  opaque

  none_is_longer = every feet: Height {
    if covers(climb, screw, feet) and survey.plain_outcome(climb, feet) is some(outcome) {
      not outcome.length > length
    }
  }

  is_reached = any feet: Height {
    covers(climb, screw, feet)
      and if survey.plain_outcome(climb, feet) is some(outcome) { outcome.length == length }
  }

  none_is_longer and (is_reached or length == 0.0)
}

// Counts the screw's new strikes in the first `count` centimeters. Returns none if one of its falls
// there leaves the range that proofs cover.
spec fn plain_new_strikes(pulled: Route, climb: Route, screw: Screw, count: Int) -> Int? {
  if not 0 < count <= 10_000 { return 0 }

  below = try plain_new_strikes(pulled, climb, screw, count - 1)
  feet = Meters.units(count)
  if not covers(climb, screw, feet) { return below }

  now = try survey.plain_outcome(pulled, feet)
  was = try survey.plain_outcome(climb, feet)
  if now.strike_speed is not none and was.strike_speed is none { below + 1 } else { below }
}

spec fn pulling_alone(climb: Route, screw: Screw) -> Route {
  Route { ..climb, pull_out: :at([screw.height]) }
}

spec fn ScrewEffect.is_plain(self, climb: Route) -> Bool {
  opaque

  alone = pulling_alone(climb, @screw)
  is_longest(@longest, alone, @screw)
    and is_longest(@longest_described, climb, @screw)
    and if plain_new_strikes(alone, climb, @screw, climb.top.units) is some(centimeters) {
      @new_strike_length.units == centimeters
    }
}

// These are all of the screw's falls in order, and `start` others come before them.
spec fn are_falls_of(screw: Screw, start: Int, falls: [Fall], climb: Route) -> Bool {
  0 <= start <= climb.top.units - falls.size
    and (every feet: Height {
      covers(climb, screw, feet) == (start < feet.units <= start + falls.size)
    })
    and every i, fall in falls {
      fall.feet.units == start + i + 1 and survey.is_plain(fall, climb)
    }
}

spec fn count_new_strikes(falls: [Fall], described: [Fall], count: Int) -> Int {
  if not 0 < count <= min(falls.size, described.size) { return 0 }

  below = count_new_strikes(falls, described, count - 1)
  if is_new_strike(falls[count - 1], described[count - 1]) { below + 1 } else { below }
}

spec fn ScrewEffect.sums_up(self, falls: [Fall], described: [Fall]) -> Bool {
  endings.is_longest_of(@longest, falls)
    and endings.is_longest_of(@longest_described, described)
    and @new_strike_length.units == count_new_strikes(falls, described, falls.size)
}

proof fn longest_is_plain(length: F32, screw: Screw, start: Int, falls: [Fall], climb: Route) {
  require are_falls_of(screw, start, falls, climb), endings.is_longest_of(length, falls)
  claim is_longest(length, climb, screw)

  prove every feet: Height {
    if covers(climb, screw, feet) { falls[feet.units - start - 1].feet == feet }
  }
}

proof fn count_is_plain(
  screw: Screw,
  start: Int,
  falls: [Fall],
  described: [Fall],
  pulled: Route,
  climb: Route,
  count: Int,
) {
  require are_falls_of(screw, start, falls, pulled), are_falls_of(screw, start, described, climb)
  require falls.size == described.size, 0 <= count <= climb.top.units
  claim if plain_new_strikes(pulled, climb, screw, count) is some(centimeters) {
    centimeters == count_new_strikes(falls, described, min(count - start, falls.size))
  }

  if count > 0 {
    count_is_plain(screw, start, falls, described, pulled, climb, count - 1)
  }
}

proof fn effect_is_plain(
  found: ScrewEffect,
  start: Int,
  end: Int,
  falls: [Fall],
  described: [Fall],
  climb: Route,
) {
  require survey.are_plain(falls, Route { ..climb, pull_out: :top })
  require survey.are_plain(described, climb), 0 <= start <= end <= falls.size
  require every feet: Height {
    covers(climb, found.screw, feet) == (start < feet.units <= end)
  }

  require found.sums_up(falls[start..end], described[start..end])
  claim found.is_plain(climb)

  screw = found.screw
  alone = pulling_alone(climb, screw)
  prove every i in start..end { survey.is_plain(falls[i], alone) } by {
    setup.top_is_one_screw_alone(climb, screw, falls[i].feet)
  }

  (now, was) = (falls[start..end], described[start..end])
  longest_is_plain(found.longest, screw, start, now, alone)
  longest_is_plain(found.longest_described, screw, start, was, climb)  // The line's "was".
  count_is_plain(screw, start, now, was, alone, climb, climb.top.units)
}

// A route file can't have two screws at one height.
spec fn has_distinct_heights(sorted: [Screw]) -> Bool {
  every i in 1..sorted.size { sorted[i - 1].height != sorted[i].height }
}
