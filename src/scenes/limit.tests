// The limit on states.
import server/scenarios
import ./tool { refusal_of, run_on }

with scenarios

const one_stop: Str = embed "../../examples/one-stop.truck"

test "a model with too many states is refused, and the variable to blame is named" {
  model = """
    battery: 0..100 = 100
    var minutes: 0..1000000000 = 0
    var at: 0..1 = 0
    action wait when minutes < 1000000000 \{ 1: minutes = minutes + 1 }
    action drive \{ 1: use 50, at = 1 }
    arrived when at == 1
    """
  expect refusal_of(model, "--max-states 1000") == """
    -: the model has more than 1,000 states on the road, in all its sections together
    `minutes` had taken the most different values, so try making it coarser.
    --max-states raises the limit.

    """
}

test "the limit is on the states of all the sections together" {
  usual = run_on(one_stop, "--brief")
  expect usual.exit_code == 1 and usual.stdout.count("States on the road: 9\n") == 2
  expect run_on(one_stop, "--brief --max-states {each(18, Int.max_value())}") == usual

  refusal = refusal_of(one_stop, "--brief --max-states 17")
  expect refusal.contains("more than 17 states") and refusal.contains("--max-states")
}

test "a deadline's states count toward the limit, and `elapsed` may be to blame" {
  model = """
    battery: 0..100 = 100
    var at: 0..1 = 0
    action wait \{ 1: spend 1 }
    action drive \{ 1: use 50, spend 60, at = 1 }
    arrived when at == 1
    claim "Some day": arrived within 1000000000 >= 50%
    """
  expect refusal_of(model, "--max-states 1000") == """
    -: the model has more than 1,000 states on the road, in all its sections together
    `elapsed` had taken the most different values, so try making it coarser.
    --max-states raises the limit.

    """
}
