import ./survey { Survey }

const wall = Route { top: 12, screws: even_screws(12, 3) }

fn survey_with(change: Change) -> Survey { Survey.new(change.title(), change.apply(wall)) }

test "even spacing counts from the ground, and stops at the top" {
  expect even_screws(7.5, 2.5).map(screw => "{screw.height}") == ["2.50", "5.00", "7.50"]
  expect even_screws(7.49, 2.5).size == 2
  expect even_screws(2, 2.5).is_empty()
}

test "wider spacing, more slack and more stretch each put the ground in reach for longer" {
  (less, more): (Change, Change) =
    each((:spacing(2), :spacing(4)), (:slack(0), :slack(1.5)), (:stretch(10), :stretch(40)))
  expect survey_with(less).strike_length() < survey_with(more).strike_length()
}

test "a stiffer rope pulls harder on the climber and the screw" {
  stiff = survey_with(:stretch(10)).peaks()
  soft = survey_with(:stretch(40)).peaks()
  expect stiff.climber_force > soft.climber_force and stiff.screw_force > soft.screw_force
}

test "a zigzag has the same strikes with the spacing that it has already" {
  screws = List.filled_by(5, i => Screw {
    height: Meters(3) * (i + 1),
    offset: if i % 2 == 0 { -1 } else { 1 },
  })

  zigzag = Route { top: 15, screws }
  expect Survey.new("Described", zigzag).strike_length() == 5.92
  expect Survey.new("Spaced", Change.spacing(3).apply(zigzag)).strike_length() == 5.92
}
