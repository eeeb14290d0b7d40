import ./notation { parse }

fn zeros(texts: [Str]) -> List<Amount> { texts.map(text => parse(text)) }

test "one equation fixes one letter" {
  equations = zeros(["3x + 2 - (x + 14)"])
  expect solve_for(equations, :x) == 6 and solve_for(equations, :y) is none
  expect follows(equations, parse("x - 6")) and not follows(equations, parse("x - 7"))
}

test "one equation in two letters fixes neither, but gives one by the other" {
  equations = zeros(["4x + 2y - 26", "2x + y - 13"])
  expect solve_for(equations, :x) is none and solve_for(equations, :y) is none
  expect follows(equations, parse("y - (13 - 2x)")) and not follows(equations, parse("y - 3"))
}

test "with no equations, only what's plainly so follows" {
  expect follows([], parse("x - x")) and not follows([], parse("x")) and not follows([], parse("1"))
}

type Small = Int where -30 <= it <= 30

test "two independent equations give back the values that they were made from" (
  x: Small,
  w: Small,
  first: (Small, Small),
  second: (Small, Small),
) {
  equations = [first, second].map(((a, b)) => Amount { x: a, w: b, number: -a * x - b * w })
  expect not follows(equations, Amount { x: 1, number: 1 - x })
  if first.0 * second.1 == first.1 * second.0 { return }
  expect solve_for(equations, :x) == x and solve_for(equations, :w) == w
  expect follows(equations, Amount { x: 1, number: -x })
}

type Side = Int where 1 <= it <= 200

test "four equations give back the values that they were made from, however large their counts" (
  sides: [Side; 4],
  counts: [[i32; 4]; 4],
) {
  var equations = List<Amount>()
  for at, row in counts {
    // Each letter outweighs all the others in one equation, which makes the four independent.
    [x, y, z, w] = [0, 1, 2, 3].map(place => if place == at { 1 << 33 } else { Int(row[place]) })
      else panic("there are four letters")
    equations.push(Amount {
      x,
      y,
      z,
      w,
      number: -x * sides[0] - y * sides[1] - z * sides[2] - w * sides[3],
    })
  }

  for at, letter in Letter.all {
    right = Amount.of(letter).minus(Amount { number: sides[at] })
    wrong = right.plus(Amount { number: 1 })
    expect solve_for(equations, letter) == sides[at]
    expect follows(equations, right) and not rules_out(equations, right)
    expect rules_out(equations, wrong) and not follows(equations, wrong)
  }
}
