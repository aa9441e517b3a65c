#!/bin/sh
# Builds the demo, and tries it in each unit, after an error, and with keys that it can't read.
set -eu

mkdir -p tmp
stet build demo/main.stet --dev -o tmp/test-demo > /dev/null

# Takes what x should show after the last key, and then the keys.
shows() {
  expected=$1
  shift
  shown=$(tmp/test-demo "$@" | awk 'END { print $2 }')
  [ "$shown" = "$expected" ] || { echo "$*: expected $expected, and got $shown"; exit 1; }
}

shows 0.5 30 sin
shows -0.5 120 cos
shows 30 30 sin asin
shows 3.141592654 radians -1 acos
shows -0.9612081681 radians 9.999999999e99 sin
shows 0.7071067812 grads 50 sin
shows 0.7660444431 grads 50 sin degrees 50 sin
shows 45 7 50 grads sin degrees asin
tmp/test-demo 2>&1 | grep -q grads

# The error leaves both operands, so the power is of 7 and 2.
shows 49 7 2 asin power
tmp/test-demo 2 asin | grep -q "outside the function's domain"

# Takes keys that start with 2, and then one that's neither a number nor a name.
stops_after_2() {
  status=0
  printed=$(tmp/test-demo "$@" 2> /dev/null) || status=$?
  [ "$status $printed" = "2 2          2" ] || { echo "$*: got $status and $printed"; exit 1; }
}

stops_after_2 2 1.2345678901 ln
stops_after_2 2 sqrt
