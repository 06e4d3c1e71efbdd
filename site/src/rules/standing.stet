// Which handed-out routes still stand.
import ./answers { Link }
import ./plan { Plan, Route }

// A route stands while both its ends hold its costume.
pub fn routes(handed_out: Plan, link: Link) -> List<Route> {
  handed_out.routes.filter(route => {
    link.from.at(route.start().cell) == route.costume
      and link.to.at(route.end().cell) == route.costume
  })
}
