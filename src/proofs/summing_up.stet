// From the packed outcomes to the rows and the list of strikes, a band at a time.
part of survey

fn known_fall(prepared: Pitch, swept: Sweep, index: Size) -> Fall? {
  fall_at(prepared, swept, index)
}

// What the sweep's fall from this height strikes.
spec fn struck_from(feet: Height, prepared: Pitch, swept: Sweep) -> Surface? {
  if not swept.has(feet.units - 1) { return none }
  (try known_fall(prepared, swept, feet.units - 1)).struck()
}

// The list has the strikes from the first `count` centimeters, and nothing else.
spec fn lists_first(count: Int, zones: [StrikeZone], prepared: Pitch, swept: Sweep) -> Bool {
  opaque

  every feet: Height {
    every surface: Surface {
      is_listed(feet, surface, zones)
        == (feet.units <= count and struck_from(feet, prepared, swept) == surface)
    }
  }
}

spec fn marks_first(count: Int, bands: [Band], prepared: Pitch, swept: Sweep) -> Bool {
  opaque

  every feet: Height {
    if feet.units <= count and struck_from(feet, prepared, swept) is not none {
      is_marked(feet, bands)
    }
  }
}

spec fn are_falls_from(start: Size, falls: [Fall], prepared: Pitch, swept: Sweep) -> Bool {
  start + falls.size <= 10_000 and every i, fall in falls {
    fall.feet.units == start + i + 1 and struck_from(fall.feet, prepared, swept) == fall.struck()
  }
}

proof fn band_marks_its_strikes(
  start: Size,
  falls: [Fall],
  bands: [Band],
  band: Band,
  prepared: Pitch,
  swept: Sweep,
) {
  require are_falls_from(start, falls, prepared, swept), marks_first(start, bands, prepared, swept)
  require band.low.units == start + 1, band.high.units == start + falls.size
  require every fall in falls {
    if fall.outcome.strike_speed is not none { band.worst.ending is :ground_strike | :ledge_strike }
  }

  claim marks_first(start + falls.size, bands + [band], prepared, swept)

  prove every feet: Height {
    if feet.units <= start + falls.size and struck_from(feet, prepared, swept) is not none {
      is_marked(feet, bands + [band])
    }
  } by {
    if feet.units > start { prove falls[feet.units - start - 1].feet == feet }
  }
}

proof fn zones_gain_its_strikes(
  start: Size,
  falls: [Fall],
  before: [StrikeZone],
  after: [StrikeZone],
  prepared: Pitch,
  swept: Sweep,
) {
  require are_falls_from(start, falls, prepared, swept)
  require every feet: Height {
    every surface: Surface {
      is_listed(feet, surface, after)
        == (is_listed(feet, surface, before) or strikes.has_strike(feet, surface, falls))
    }
  }

  claim if lists_first(start, before, prepared, swept) {
    lists_first(start + falls.size, after, prepared, swept)
  }

  prove every feet: Height {
    every surface: Surface {
      strikes.has_strike(feet, surface, falls)
        == (start < feet.units <= start + falls.size
          and struck_from(feet, prepared, swept) == surface)
    }
  } by {
    if start < feet.units <= start + falls.size { prove falls[feet.units - start - 1].feet == feet }
  }
}

spec fn Survey.is_swept(self, prepared: Pitch) -> Bool {
  @climb == prepared.climb and @sweep.is_right_for(prepared)
}

spec fn Survey.is_summed_up(self, prepared: Pitch) -> Bool {
  lists_first(@climb.top.units, @zones, prepared, @sweep)
    and lists_first(@shown_top.units, @shown_zones, prepared, @sweep)
    and marks_first(@shown_top.units, @bands, prepared, @sweep)
}

proof fn summed_up_matches_plain(shown: Survey, prepared: Pitch, feet: Height) {
  require shown.is_swept(prepared), shown.is_summed_up(prepared)
  claim shown.matches_plain_at(feet)

  if feet <= shown.climb.top and plain_outcome(shown.climb, feet) is some(outcome) {
    sweep_has_plain_strike(shown.sweep, prepared, feet, outcome)
  }
}

proof fn sweep_has_plain_strike(swept: Sweep, prepared: Pitch, feet: Height, outcome: Outcome) {
  require swept.is_right_at(feet.units - 1, prepared)
  require plain_outcome(prepared.climb, feet) is some(expected) and identical(expected, outcome)
  claim struck_from(feet, prepared, swept)
    == Fall { feet, below: prepared.climb.surface_below(feet), outcome }.struck()
}

// The sweep has the plain simulation's outcome for every fall that stays in range.
pub spec fn Survey.has_plain_falls(self) -> Bool {
  every feet: Height { @has_plain_fall(feet) }
}

spec fn Survey.has_plain_fall(self, feet: Height) -> Bool {
  if feet <= @climb.top and plain_outcome(@climb, feet) is some(outcome) {
    drop = route.to_f32(feet - @climb.surface_below(feet).height())
    @sweep.has(feet.units - 1) and identical(@sweep.at(feet.units - 1).outcome(drop), outcome)
  }
}

proof fn swept_falls_are_plain(shown: Survey, prepared: Pitch) {
  require shown.is_swept(prepared)
  claim shown.has_plain_falls()

  prove every feet: Height { shown.has_plain_fall(feet) } by {
    if feet <= shown.climb.top { prove shown.sweep.is_right_at(feet.units - 1, prepared) }
  }
}
