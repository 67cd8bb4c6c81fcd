#!/bin/sh
# Runs the built program, $PROGRAM, on models that have too many states. Each has to be refused in a
# time that goes with the limit, and not with the model.
set -eu

# Takes the seconds allowed, the limit and the variable that should be named, and any options.
expect_refusal() {
  seconds=$1 limit=$2 variable=$3
  shift 3
  code=0
  timeout "$seconds" "$PROGRAM" model "$@" > report 2> refusal || code=$?
  [ "$code" = 2 ] || { echo "exit code $code (124 is too slow) for $variable"; exit 1; }
  test ! -s report
  grep -F "more than $limit states" refusal
  grep -F "\`$variable\`" refusal
}

# Each state leads to 1,000 new ones, so those that wait to be explored have to count too.
{
  echo 'battery: 0..1 = 1 var path: 0..1000000000000 = 0 action fork {'
  for road in $(seq 1000); do echo "1/1000: path = 1000 * path + $road"; done
  echo '}'
} > model
expect_refusal 10 100,000 path --max-states 100000

# The first section fits, but would take many minutes to solve. The second passes the limit.
cat > model <<'END'
battery: 0..1 = 1
var step: 0..100001 = 50000
action wander { 50%: step = step + 1; 50%: step = step - 1 }
arrived when step > 100000
stranded when step == 0
policy any {}
END
expect_refusal 10 150,000 step --max-states 150000

# Two billion states, with no option.
cat > model <<'END'
battery: 0..100 = 100
var minutes: 0..1000000000 = 0
var at: 0..1 = 0
action wait when minutes < 1000000000 { 1: minutes = minutes + 1 }
action drive { 1: use 50, at = 1 }
arrived when at == 1
END
expect_refusal 60 3,000,000 minutes

# The section on stranding fits, but would take many minutes to solve. The deadline's doesn't fit.
cat > model <<'END'
battery: 0..1 = 1
var step: 0..100001 = 50000
action wander { 50%: step = step + 1, spend 1; 50%: step = step - 1, spend 1000 }
arrived when step > 100000
stranded when step == 0
claim "Some day": arrived within 1000000000 >= 50%
END
expect_refusal 10 150,000 elapsed --max-states 150000
