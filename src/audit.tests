import ./samples { arrived, choosing, stranded }

// At node 0 the driver may run a risk of 10%, run one of 50%, or go to node 1 and come back.
fn depot(can_circle: Bool) -> Mdp {
  var choices: List<List<(Int, Int)>> = [[(2, 9), (3, 1)], [(2, 1), (3, 1)]]
  if can_circle { choices.push([(1, 1)]) }
  Mdp([choosing(choices), choosing([[(0, 1)]]), arrived(), stranded()])
}

fn is_confirmed(mdp: Mdp, extreme: Extreme, pick: Size?, percents: (Int, Int)) -> Bool {
  bounds = Bounds { lower: certainty / 100 * percents.0, upper: certainty / 100 * percents.1 }
  chances = [bounds, bounds, Bounds.exactly(0), Bounds.exactly(certainty)]
  confirm(mdp, :stranded, extreme, chances, [pick, 0, none, none]) is not none
}

test "bounds are confirmed just when they hold the case's chance and the strategy's own" {
  (extreme, pick) = (each(Extreme.all), each(0, 1))
  (limit, own) = (if extreme == :lowest { 10 } else { 50 }, [10, 50][pick])
  for lower in [0, 9, 10, 11, 49, 50, 51, 100] {
    for upper in [0, 9, 10, 11, 49, 50, 51, 100] {
      expect is_confirmed(depot(can_circle: false), extreme, pick, (lower, upper))
        == (lower <= min(limit, own) and max(limit, own) <= upper)
    }
  }
}

test "a loop can't hold up its own lower bounds" {
  mdp = depot(can_circle: true)
  expect is_confirmed(mdp, :lowest, 2, (0, 0)) and not is_confirmed(mdp, :lowest, 0, (10, 10))
  expect is_confirmed(mdp, :highest, 1, (50, 50)) and not is_confirmed(mdp, :highest, 2, (50, 50))
}

test "a strategy has to pick a choice that exists" {
  expect not is_confirmed(depot(can_circle: false), each(Extreme.all), none, (0, 100))
  expect not is_confirmed(depot(can_circle: false), each(Extreme.all), 2, (0, 100))
}

test "the ends of a trip have to have their own chances" {
  chances = List.filled(4, Bounds.exactly(each(0, certainty)))
  expect confirm(depot(can_circle: false), :stranded, each(Extreme.all), chances, [
    0,
    0,
    none,
    none,
  ]) is none
}
