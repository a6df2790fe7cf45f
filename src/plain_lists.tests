// What the command should print, worked out a fall at a time from the plain simulation. Keep this
// apart from the code that it checks.
import ./plain
import ./route { Route }
import ./setup { Setup }

pub data PlainFall { feet: route.Meters, floor: route.Meters, length: F32, speed: F32? }

fn plain_fall(climb: Route, feet: route.Height) -> PlainFall {
  outcome = plain.fall(Setup.new(climb, feet)) else panic("every real fall stays in range")
  floor = climb.ledges.filter(ledge => ledge < feet).max() else route.Meters(0)
  PlainFall { feet, floor, length: outcome.length, speed: outcome.strike_speed }
}

pub fn plain_falls(climb: Route) -> List<PlainFall> {
  List.filled_by(climb.top.units, i => plain_fall(climb, route.Meters.units(i + 1)))
}

// The list of strikes as it should be printed, worked out a centimeter at a time.
pub fn plain_list(falls: [PlainFall]) -> List<Text> {
  falls.chunks_by(fall => (fall.floor, fall.speed is none)).filter_map(run => {
    speed = try run.filter_map(fall => fall.speed).max()
    surface = if run[0].floor == 0 { "the ground" } else { "the ledge at {F64(run[0].floor)} m" }
    "  {run[0].feet} to {run[run.size - 1].feet} m: {surface}, at up to {speed.to_fixed(1)} m/s"
  })
}

// A screw's line as it should be printed, worked out by pulling that screw alone.
pub fn plain_screw_line(climb: Route, height: route.Meters) -> Text {
  alone = Route { ..climb, pull_out: :at([height]) }
  var longest = F32(0), was = F32(0), added = 0
  for centimeters in 1..=climb.top.units {
    feet = route.Meters.units(centimeters)
    if climb.clipped_screws(feet).last() is some(highest) and highest.height == height {
      (before, after) = (plain_fall(climb, feet), plain_fall(alone, feet))
      (was, longest) = (max(was, before.length), max(longest, after.length))
      if before.speed is none and after.speed is not none { added += 1 }
    }
  }

  "  {F64(height)} m: longest fall {longest.to_fixed(1)} m (was {was.to_fixed(1)} m), "
    + "new strikes on {F64(added) / 100.0} m of the climb\n"
}

// Whether the first screw stops a belayer who has left the ground, in the plain simulation.
pub fn stops_belayer(climb: Route, centimeters: Int) -> Bool {
  start = Setup.new(climb, route.Meters.units(centimeters))
  outcome = plain.fall(start) else panic("every real fall stays in range")
  outcome.belayer_lift > 0.0 and start.rigging?.max_lift == outcome.belayer_lift
}
