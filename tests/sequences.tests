// Long lists of steps. The model's random handlers only have a few steps in each.

import reversible { Step, add, event, for_each, repeat_while, sequence, set, state, toggle, when }
import ./helpers { Outcome, Pick, World, round_trip }

const step_count = 1000

const x = state("x")
const is_on = state("is_on")

fn additions() -> List<Step> {
  List.filled_by(step_count, k => when(event("i").is_at_least(k), [add(x, k)]))
}

test "every step of a long list is run, alone, in a branch or in a counted loop" {
  steps = each(
    additions(),
    [sequence(additions())],
    [when(event("j").equals(0), additions())],
    [when(event("j").equals(1), [], otherwise: additions())],
    [for_each(0, 1, _ => additions())],
  )

  outcome = round_trip(steps, World {}, Pick { i: 999 })
  expect outcome == Outcome { state: World { x: 499_500 }, bits: 0 }
}

test "every step of a long list is run in a while loop" {
  steps = [repeat_while(is_on, [toggle(is_on)] + additions())]
  expect round_trip(steps, World { is_on: true }, Pick { i: 999 }).state == World { x: 499_500 }
}

test "the steps of a long list are run in order" {
  steps = List.filled_by(step_count, k => when(x.equals(k), [set(x, k + 1)]))
  expect round_trip(steps, World {}).state == World { x: step_count }
}
