// A puzzle is graded by how many letters it takes. A seam that has one blank leaf gives that leaf,
// whether the others hold numbers or letters, so only the plan matters and the sizes don't.
import ./plan { Plan, Seam, indexes }

pub fn letters_needed(plan: Plan, givens: [Int]) -> Int {
  ways_to_name(plan, indexes(plan.leaves.size).map(leaf => givens.has(leaf)))[0].size
}

// Each smallest set of leaves that can be named so that the seams reach all the rest.
pub fn ways_to_name(plan: Plan, known: [Bool]) -> List<List<Int>> {
  reached = spread(plan, known)
  var allowance = 0
  loop {
    ways = search(plan, reached, 0, allowance)
    if not ways.is_empty() { return ways }
    allowance += 1
  }
}

// Tries each way to name up to `allowance` more leaves, from the leaf `first` onward.
fn search(plan: Plan, reached: [Bool], first: Int, allowance: Int) -> List<List<Int>> {
  if not reached.has(false) { return [[]] }
  if allowance == 0 { return [] }
  var ways = List<List<Int>>()
  for leaf in first..reached.size {
    if reached[leaf] { continue }
    var known: List<Bool> = reached
    known[leaf] = true
    for others in search(plan, spread(plan, known), leaf + 1, allowance - 1) {
      ways.push([leaf] + others)
    }
  }

  ways
}

// Carries what's known along the seams for as far as it will go.
fn spread(plan: Plan, known: [Bool]) -> List<Bool> {
  var reached: List<Bool> = known, is_spreading = true
  while is_spreading {
    is_spreading = false
    for seam in plan.seams {
      reached[only_unknown(seam, reached) else continue] = true
      is_spreading = true
    }
  }

  reached
}

fn only_unknown(seam: Seam, known: [Bool]) -> Int? {
  unknowns = seam.before.count(leaf => not known[leaf]) + seam.after.count(leaf => not known[leaf])
  if unknowns != 1 { return none }
  if seam.before.first_where(leaf => not known[leaf]) is some(leaf) { return leaf }
  seam.after.first_where(leaf => not known[leaf])
}
