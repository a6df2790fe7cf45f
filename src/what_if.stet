// Versions of a route with one thing changed, for students to compare.
import ./route { Meters, Route, Screw, Team }
import ./wording

pub type Spacing = Meters where 1 <= it <= 100

pub type Change = spacing(Spacing) | slack(route.Slack) | stretch(route.StretchPercent)

pub fn Change.title(self) -> Text {
  match self {
    :spacing(gap) => "With a screw every {wording.meters(gap)}"
    :slack(slack) => "With {wording.meters(slack)} of slack"
    :stretch(stretch) => "With {wording.short(stretch)}% rope stretch"
  }
}

fn even_screws(top: route.Height, gap: Spacing) -> List<Screw> {
  List.filled_by(top.units / gap.units, index => Screw { height: gap * (index + 1) })
}

pub fn Change.apply(self, climb: Route) -> Route {
  match self {
    :spacing(gap) => Route { ..climb, screws: even_screws(climb.top, gap) }
    :slack(slack) => Route { ..climb, team: Team { ..climb.team, slack } }
    :stretch(stretch) => Route { ..climb, team: Team { ..climb.team, stretch } }
  }
}
