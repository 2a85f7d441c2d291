#!/bin/sh
# Runs the built program, $PROGRAM, on firmware far larger than a controller's.
set -eu

expect_text() {
  grep -qF -- "$2" "$1" || { echo "expected '$2' in $1, but got: $(tail -c 500 "$1")"; exit 1; }
}

# Runs the program on the file $2, or else on standard input. It has to refuse with the words $1.
expect_refusal() {
  words=$1
  shift
  code=0
  "$PROGRAM" "$@" > out 2> err || code=$?
  [ "$code" = 1 ]
  [ ! -s out ]
  expect_text err "$words"
}

# A ladder of 20,000 rungs, in which both functions of a rung call both of the next, has 2^20000
# paths. Four levels climb it. Its longest path takes the 5-byte function of every rung.
awk 'BEGIN {
  print "modes x y"
  for (i = 0; i < 20000; i++) {
    print "function a" i " 5"
    print "function b" i " 3"
    if (i > 0) print "call a" i - 1 " -> a" i " b" i
    if (i > 0) print "call b" i - 1 " -> b" i " a" i
  }
  print "start a0"
  print "interrupt a0 priority 1 in x"
  print "interrupt a0 priority 2 in y"
  print "interrupt a0 priority 3"
}' > ladder
"$PROGRAM" ladder > out
expect_text out 'Total: 300,000 bytes, from 0x0000 to 0x493df'
expect_text out 'Never called, so no frame: b0'
expect_text out 'found every pattern intact'
[ "$(grep -c '^ *0x' out)" = $((4 * 39999)) ]

# Its frames' symbols are just the rows of its map, and no symbol is defined twice.
awk '/^ *0x/ { print "OVL_P" $5 "_" $6 " = " $1 ";" }' out | sort > expected
"$PROGRAM" --emit linker ladder > out
grep '^OVL_P' out | sort | cmp - expected
[ -z "$(cut -d ' ' -f 1 out | grep '^OVL' | sort | uniq -d)" ]

# A cycle is named in full, however long it is.
awk 'BEGIN {
  for (i = 0; i < 100000; i++) print "function f" i " 1\ncall f" i " -> f" (i + 1) % 100000
  print "start f0"
}' > ring
expect_refusal 'f0 -> f1 -> f2' ring
expect_text err 'f99998 -> f99999 -> f0'

# Huge frames cut the random part of the check short.
printf 'function a 0x4000000\nfunction b 0x4000000\ncall a -> b\nstart a\n' > huge
"$PROGRAM" huge > out
expect_text out 'Total: 134,217,728 bytes'
expect_text out 'found every pattern intact'

# Each of 20,000 switches brings the next within reach. The report is the one that editing the calls
# by hand gives. The last switch lets in an interrupt, which finds them all in progress.
chain_of_switches() {
  awk -v by_hand="$1" 'BEGIN {
    print "modes m0 m1 last\nfunction tester 7\ninterrupt tester priority 1 in last"
    print "start f0" (by_hand ? "" : " in m0")
    for (i = 0; i < 20000; i++) {
      print "function f" i " 1"
      if (i > 0) print "call f" i - 1 " -> f" i (by_hand ? "" : " in m" i % 2)
      if (!by_hand) print "switch f" i " to m" (i + 1) % 2 " in m" i % 2
    }
    if (!by_hand) print "switch f19999 to last"
  }'
}
chain_of_switches 0 | "$PROGRAM" > out
chain_of_switches 1 | "$PROGRAM" > expected
expect_text out 'Total: 20,007 bytes'
cmp out expected

# Each of 100,000 functions stays at its address, a byte above its caller, up to the last address
# that there is. The first argument is the size of the one in the middle.
fixed_chain() {
  awk -v middle="$1" 'BEGIN {
    first = 4294967296 - 400000
    printf "memory %.0f 0xffffffff\nstart f0\n", first
    for (i = 0; i < 100000; i++) {
      printf "function f%d %d at %.0f\n", i, i == 50000 ? middle : 3, first + 4 * i + 1
      if (i > 0) print "call f" i - 1 " -> f" i
    }
  }'
}
fixed_chain 3 | "$PROGRAM" > out
expect_text out 'Total: 400,000 bytes, from 0xfff9e580 to 0xffffffff'
[ "$(grep -c '^ *1  *3 ' out)" = 100000 ]
fixed_chain 3 | "$PROGRAM" --emit linker > out
expect_text out 'OVL_AT_f99999 = 0xfffffffd;'

# Once that one outgrows its room, all above it are pushed up, but only the first is named.
fixed_chain 5 | expect_refusal "\`f50001\` can't be at 0xfffcf2c5"

# An interrupt that only the last of them shares is reported ahead of that.
{ fixed_chain 5; echo 'interrupt f99999 priority 7'; } |
  expect_refusal "\`f99999\` can't have one address: it can be active at priorities 0 and 7 together"

# So is the missing memory, for the first of them.
fixed_chain 5 | sed 1d | expect_refusal "line 2: \`f0\` has \`at\`, so the description needs"
