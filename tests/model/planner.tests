// Plans long runs of steps, since generated ones are short.
import random
import ./collected { Model, live_count }
import ./terms { Action, Foreign, Step }

// The kinds of run. Readers only fall behind if there are limits, lossy readers dawdle, and few
// ordinary handles hold the stream back.
pub table Plan | sets_limits: Bool | skips_lossy_reads: Bool | favored: [Action] {
  unlimited    | false             | false                   | more_handles
  limited      | true              | true                    | more_lossy_readers
}

const more_handles: [Action] = [:fork, :mark]

const more_lossy_readers: [Action] = [
  :fork_lossy,
  :fork_lossy,
  :catch_up,
  :release_mark,
  :release_mark,
  :release,
]

// Picks a live handle, apart from one time in twenty, when it may pick a released one.
fn pick(edit rng: random.Rng, places: [Int?]) -> u16 {
  live = List.filled_by(places.size, at => at).filter(at => places[at] is not none)
  u16(
    if live.is_empty() or rng.below(20) == 0 {
      rng.below(places.size)
    } else {
      live[rng.below(live.size)]
    }
  )
}

fn draw_step(edit rng: random.Rng, model: Model, plan: Plan) -> Step {
  actions = Action.all[..] + plan.favored + List.filled(24, Action.next)
  action = actions[rng.below(actions.size)]
  reader = pick(edit rng, model.readers)
  mark = pick(edit rng, model.marks)
  reach = rng.below(8)
  Step {
    action,
    reader,
    mark,
    distance: reach,
    count: reach,
    jams_after: if rng.below(2) == 0 { some(rng.below(3)) } else { none },
    foreign: if rng.below(40) == 0 { Foreign.all[rng.below(4)] } else { :neither },
    limit: if plan.sets_limits and rng.below(20) > 0 { some(1 + rng.below(8)) } else { none },
  }
}

// The run keeps up to `crowd` readers and as many marks live, goes on well past the source's end,
// and then releases every handle.
pub fn busy_run(seed: u32, size: Size, crowd: Int, plan: Plan) -> List<Step> {
  var rng = random.new(seed), model = Model.of(size), steps = List<Step>(), steps_left = 300
  while steps_left > 0 {
    step = draw_step(edit rng, model, plan)
    readers = live_count(model.readers)
    if step.action is :release and readers == 1 { continue }
    if step.action is :fork | :fork_at | :fork_lossy and readers == crowd { continue }
    if step.action is :mark and live_count(model.marks) == crowd { continue }
    is_lossy_read = step.action is :next and model.lossy.has(Int(step.reader))
    if plan.skips_lossy_reads and is_lossy_read and rng.below(2) == 0 { continue }
    _ = model.apply(step)
    steps.push(step)
    if model.readers.has(size) { steps_left -= 1 }
  }

  last = Step { action: :release, reader: 0, mark: 0, distance: 0, count: 0, jams_after: none }
  for at, place in model.readers {
    if place is not none { steps.push(Step { ..last, reader: u16(at) }) }
  }

  for at, place in model.marks {
    if place is not none {
      steps.push(Step { ..last, action: :release_mark, mark: u16(at) })
    }
  }

  steps
}
