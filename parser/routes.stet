// How far one way of matching a pattern has got. matching.stet has the search.

// A route has matched the tokens before `at`. `step` took it there from `start`, which is where
// that step's route at index `previous` had got to.
pub data Route { start: Size, at: Size, score: Int, step: Size, previous: Size }

// Sorts routes by position, and keeps one for each. A tie goes to the one that came first.
pub fn keep_best(edit routes: List<Route>) {
  claim every route in routes { (old routes).has(route) }

  routes.sort_by(route => (route.at, -route.score))
  routes.dedup_by(route => route.at)
}
