import ./fixtures { at, court_with, lorries }
import ./walking { walk_toward }

test "a court meets its brief, and every queue starts behind its own camel" {
  var rng = random.new(each(0..5))
  draft = build(Brief { width: 9, height: 7, par: 4, traffic: 24, needs_trick: true }, 3, edit rng)
  expect draft.court.you == at("a4")
  expect draft.court.camels == draft.court.queues.map(queue => queue.ahead())
  expect draft.plan.dates == 4 and solve(draft.court, 3) is none
  expect draft.prop is some(camel) and draft.plan.legs.has(:offer(camel))
}

test "a brief that can't be met still gives a court that can be solved" {
  var rng = random.new(1)
  draft = build(Brief { width: 2, height: 2, par: 3, traffic: 9, needs_trick: true }, 0, edit rng)
  expect draft.flaws > 0 and solve(draft.court, 0) is not none
}

test "a prop is a camel whose going would let another's traffic seal the gate" {
  var court = court_with([lorries("d4", :east, 3), lorries("f3", :south, 3)])
  expect find_prop(court) is none
  _ = walk_toward(edit court, at("e6"))
  _ = court.tempt(0)
  expect find_prop(court) == 1
}
