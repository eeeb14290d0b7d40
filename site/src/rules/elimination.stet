// Finds a way to a line that has just one letter, for the hints.
import ./amount { Amount, Letter }
import ./lines { Combination, has_one_letter }

// Getting four lines in four letters down to one takes three steps, then two, and then one.
const most_steps = 6

// A line, and the steps that make it, in order. One that's in the box already takes none.
type Route { line: Amount, steps: List<Combination> = [] }

// The first step of the shortest route that keeps within the limits, where no line has one letter
// yet. The player's lines can shorten a route but never close one, so taking this step always
// leaves a shorter route, whatever they've made.
pub fn next_combination(seam_lines: [Amount], own_lines: [Amount]) -> Combination? {
  lines = seam_lines + own_lines
  routes = shortcuts(lines) + eliminations(seam_lines.map(line => Route { line }), lines)
  best = try routes.min_by(it => (it.steps.size, it.steps.sum(step => step.line().bulk())))
  try best.steps.first()
}

// The routes of one step, from any two lines.
fn shortcuts(lines: [Amount]) -> List<Route> {
  routes = lines.map(line => Route { line })
  Letter.all.flat_map(
    letter => routes_lacking(letter, routes, []).filter(route => has_one_letter(route.line))
  )
}

// The routes that get rid of one letter after another, in any order and by any pairs of lines.
fn eliminations(routes: [Route], lines: [Amount]) -> List<Route> {
  var found = routes.filter(route => has_one_letter(route.line))
  rest = routes.filter(route => not has_one_letter(route.line))
  for letter in Letter.all {
    if rest.any(route => route.line.count(letter) != 0) {
      found += eliminations(routes_lacking(letter, rest, lines), lines)
    }
  }

  found
}

// The routes whose lines lack the letter, and those that come of canceling it from two that have
// it.
fn routes_lacking(letter: Letter, routes: [Route], lines: [Amount]) -> List<Route> {
  var found = routes.filter(route => route.line.count(letter) == 0)
  for at, first in routes {
    for second in routes[at + 1..] {
      found.push(joined(first, second, letter, lines) else continue)
    }
  }

  found
}

fn joined(first: Route, second: Route, letter: Letter, lines: [Amount]) -> Route? {
  pair = Combination { first: first.line, second: second.line, letter }
  if not pair.is_possible() { return none }
  line = pair.line()
  if lines.has(line) { return Route { line } }
  if line.is_number() or not line.is_modest() { return none }
  steps = first.steps + second.steps.filter(step => not first.steps.has(step)) + [pair]
  if steps.size > most_steps { none } else { Route { line, steps } }
}
