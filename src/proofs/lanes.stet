// From what's in each lane to which falls a bank holds.
part of bank

// The lanes in `leaving` are busy, and no fall in the group's other lanes is over.
spec fn Bank.is_running_but(self, group: Group, leaving: u16) -> Bool {
  every k in 0..lane_count {
    is_busy = has_bit(@busy[group], k)
    if has_bit(leaving, k) { is_busy } else { not (is_busy and @flight(group, k).is_over()) }
  }
}

spec fn Bank.is_plumb_in(self, group: Group) -> Bool {
  every k in 0..lane_count {
    not (has_bit(@busy[group], k) and @flight(group, k).swings())
  }
}

proof fn round_continues_each_fall(before: Bank, after: Bank, mode: Mode) {
  require before.is_running(), after.follows(before, mode)
  require if mode.is_plumb {
    every group in 0..group_count { before.is_plumb_in(group) }
  }

  claim after.continues(before)

  prove every group in 0..group_count {
    every k in 0..lane_count { continues_lane(before, after, group, k) }
  } by {
    round_continues_lane(before, after, mode, group, k)
  }
}

spec fn continues_lane(before: Bank, after: Bank, group: Group, k: vectors.LaneIndex) -> Bool {
  (was, now) = (before.entry(group, k), after.entry(group, k))
  if has_bit(before.busy[group], k) {
    before.holds(was) and after.holds(now) and now.continues(was)
  }
}

proof fn round_continues_lane(
  before: Bank,
  after: Bank,
  mode: Mode,
  group: Group,
  k: vectors.LaneIndex,
) {
  require before.is_running(), after.follows(before, mode)
  require if mode.is_plumb { before.is_plumb_in(group) }
  claim continues_lane(before, after, group, k)

  (was, now) = (before.entry(group, k), after.entry(group, k))
  if has_bit(before.busy[group], k) {
    prove before.holds_at(group, k, was) and after.holds_at(group, k, now)
    prove every start: Setup {
      if was.flight.is_on_course(start) { now.flight.is_on_course(start) }
    } by {
      flight.round_stays_on_course(start, was.flight, mode)
    }
  }
}
