#!/bin/sh
# A call's work has to grow in step with its matrix, in every shape and layout. With four times the
# values, it may do up to five times the work. That's counted and not timed, so a busy machine
# doesn't matter.
set -e
mkdir -p tmp
stet eval tests/growth.tests --cost -v --for 10m \
  'expect make_call(each(1, 2), each(Call.all), each(Form.all))' > tmp/growth.costs
head -n 1 tmp/growth.costs | grep '=> ok (all '

# Each case prints "cost for (SCALE, CALL, FORM, LAYOUTS): 123 units of work".
sed -n 's/^ *cost for (\([12]\), \(.*\)): \([0-9]*\) units.*/\1:\2:\3/p' tmp/growth.costs | awk -F: '
  $1 == 1 { small[$2] = $3 }
  $1 == 2 { large[$2] = $3 }
  END {
    for (name in small) {
      count += 1
      if (!(name in large) || large[name] > 5 * small[name]) {
        print name ": from " small[name] " to " large[name] " units of work"
        is_wrong = 1
      }
    }
    print count + 0, "calls were counted at both scales"
    exit is_wrong || count == 0
  }
'
