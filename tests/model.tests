// Compares a stream with a fully collected list, after each step of many kinds of run.
import forkstream { Refusal }
import random
import ./counter { Jammed }
import ./model/collected { Model, live_count }
import ./model/driver { Real }
import ./model/planner { Plan, busy_run }
import ./model/terms { Action, Foreign, Outcome, Small, Step }

fn expect_agreement(size: Size, steps: [Step]) {
  var model = Model.of(size)
  var real = Real.new(size, id: 1)

  // Its handles differ from the first two of `real` only in which stream they belong to.
  other = Real.new(size, id: 2)
  for step in steps {
    outcome = real.apply(step, other) catch e {
      match e {
        Refusal(reason) => Outcome.refused(reason)
        Jammed(_) => Outcome.jammed
      }
    }

    expect outcome == model.apply(step)
    expect real.readers.map(reader => some(real.stream.position(reader)) catch _ { none })
      == model.readers
    expect real.marks.map(mark => some(real.stream.mark_position(mark)) catch _ { none })
      == model.marks

    pulled = model.pulled()
    expect real.stream.source.next == pulled and real.stream.pulled_count() == pulled
    expect real.stream.source.ends == Int(model.needed > size)
    expect real.stream.is_exhausted == (model.needed > size)

    expect real.stream.handle_count() == live_count(model.readers + model.marks)
    expect real.stream.buffered_count() == model.reachable().size
    expect real.stream.limit() == model.limit
    expect real.stream.blockers() == model.blockers().map(handle => real.blocker(handle))
  }

  (source, buffered) = (take real.stream).into_parts()
  expect source.next == model.pulled() and source.ends == Int(model.needed > size)
  expect buffered == model.reachable()
}

test "a stream agrees with a collected list" (size: Small, steps: List<Step>) {
  expect_agreement(size, steps.map(step => Step { ..step, foreign: :neither }))
  expect_agreement(size, steps.map(step => Step { ..step, limit: none }))
  expect_agreement(size, steps)
}

test "it agrees on why each call is refused, for live, released and foreign handles" {
  step = Step { action: :peek, reader: 0, mark: 0, distance: 0, count: 0, jams_after: none }
  var steps = List<Step>()
  for action in [Action.peek, :release, :release_mark] {
    if each(false, true) { steps.push(Step { ..step, action }) }
  }

  reach = each(0, 2)
  last = Step { ..step, action: each(Action.all), foreign: each(Foreign.all) }
  steps.push(Step { ..last, distance: reach, count: reach })
  expect_agreement(3, steps)
}

test "it agrees for every run of four actions" {
  actions = [each(Action.all), each(Action.all), each(Action.all), each(Action.all)]

  // The steps use the second reader and mark once there is one. Then the first reader reads on.
  var steps = actions.map(action => Step {
    action,
    reader: 1,
    mark: 1,
    distance: 1,
    count: 1,
    jams_after: none,
  })

  steps.grow_by(4, Step {
    action: :next,
    reader: 0,
    mark: 0,
    distance: 0,
    count: 0,
    jams_after: none,
  })

  expect_agreement(3, steps)
}

test "it agrees over long runs in which most handles have been released" {
  var rng = random.new(each(0..10))
  actions = Action.all + List.filled(24, Action.next)
  steps = List.filled_by(1500, _ => {
    action = actions[rng.below(actions.size)]
    reader = u16(rng.below(256))
    mark = u16(rng.below(256))
    reach = rng.below(8)
    Step { action, reader, mark, distance: reach, count: reach, jams_after: none }
  })

  expect_agreement(200, steps)
}

test "it agrees over long, busy runs" (seed: u32) {
  steps = busy_run(seed, 50, crowd: 4, plan: each(Plan.all))
  expect_agreement(50, steps)

  // This one ends the stream while it still has handles.
  expect_agreement(50, steps[..steps.size / 2])
}

test "it agrees over long runs that are known to reach every kind of outcome" {
  size = 300
  steps = busy_run(u32(each(0..4)), size, crowd: each(2, 5, 16), plan: :unlimited)
  expect_agreement(size, steps)

  // A change to the plan could otherwise leave these runs testing very little.
  var model = Model.of(size)
  outcomes = steps.map(step => model.apply(step))
  expect outcomes.count(outcome => outcome is :refused(_)) < steps.size / 10
  for kind in [Outcome.jammed, :item(none), :refused(:released), :refused(:wrong_stream)] {
    expect outcomes.count(outcome => outcome == kind) >= 10
  }
}

test "it agrees for every run of three actions by a lossy reader that's behind, or about to be" {
  step = Step { action: :next, reader: 0, mark: 1, distance: 1, count: 1, jams_after: none }
  var steps: List<Step> = [
    Step { ..step, action: :fork_lossy },
    Step { ..step, action: :release_mark },
    Step { ..step, action: :set_limit, limit: 2 },
  ]

  steps.grow_by(each(2, 3), step)
  steps.push(Step { ..step, action: :mark })
  for _ in 0..3 {
    steps.push(Step { ..step, action: each(Action.all), reader: 1, limit: 1 })
  }

  steps.grow_by(2, step)
  steps.push(Step { ..step, action: :catch_up, reader: 1 })
  expect_agreement(6, steps)
}

test "it agrees over long runs that are known to fill the stream and leave readers behind" {
  size = 300
  steps = busy_run(u32(each(0..4)), size, crowd: each(3, 5), plan: :limited)
  expect_agreement(size, steps)

  var model = Model.of(size)
  outcomes = steps.map(step => model.apply(step))
  expect outcomes.count(outcome => outcome is :missed(count) and count > 0) >= 5
  for kind in [Outcome.jammed, :item(none), :refused(:full), :refused(:behind)] {
    expect outcomes.count(outcome => outcome == kind) >= 10
  }
}

test "it agrees for every two batches, whatever the limit, the other readers and the failures" {
  step = Step { action: :next_batch, reader: 0, mark: 0, distance: 0, count: 0, jams_after: none }
  var steps: List<Step> = [
    Step { ..step, action: :release_mark },
    Step { ..step, action: :set_limit, limit: each(none, some(2), some(3)) },
  ]

  // Unless this makes a second reader, the first one reads both batches.
  if each(false, true) {
    steps.push(Step { ..step, action: each(:peek, :fork, :fork_lossy) })
  }

  steps.push(Step { ..step, count: each(0..=5), jams_after: each(none, some(0), some(2)) })
  steps.push(Step { ..step, count: each(0..=5), reader: each(0, 1) })
  steps.push(step)
  steps.push(Step { ..step, action: :next })
  expect_agreement(4, steps)
}
