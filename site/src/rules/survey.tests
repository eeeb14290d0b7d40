import ./panel { lay_squares }
import ./plan { in_plan_order }
import ./samples { nine, nine_sides }

fn is_morons(plan: Plan) -> Bool {
  squares = in_plan_order(lay_squares(33, nine_sides) else panic("these fit"))
  is_plan_of(plan, squares, Box { left: 0, top: 0, right: 33, bottom: 32 })
}

test "a plan is refused if a seam is missing, repeated or misread" {
  var plan = nine().plan
  expect is_morons(plan)
  at = each(0..10)
  seam = copy plan.seams[at]
  plan.seams.remove(at)
  plan.seams += each(
    List<Seam>(),
    [seam, seam],
    [Seam { ..seam, before: seam.after, after: seam.before }],
    [Seam { ..seam, before: seam.before.reversed(), after: seam.after.reversed() }],
    [Seam { ..seam, is_upright: not seam.is_upright }],
    [Seam { ..seam, is_rim: not seam.is_rim }],
  )

  expect not is_morons(plan)
}

test "a plan is refused if two of its leaves have changed places" {
  var plan = nine().plan
  plan.leaves.swap(0, each(1..9))
  expect not is_morons(plan)
}
