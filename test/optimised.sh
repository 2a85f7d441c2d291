#!/bin/sh
# Runs firmware whose frames are declared as README.md shows, at every level of optimisation.
set -eu

project="$(dirname "$0")/.."
readme="$project/README.md"

if [ "$(uname -sm)" != 'Linux x86_64' ] || ! cc -Wl,--version 2> /dev/null | grep -q GNU; then
  echo 'this needs x86-64 Linux, a C compiler and a GNU linker' > "$SKIP_FILE"
  exit 0
fi

# Prints README.md's one declaration that matches $2, with a macro's `f` in place of the function $1.
declaration() {
  grep -o "$2" "$readme" > found || true
  [ "$(wc -l < found)" = 1 ] || { echo "expected one '$2' in README.md" >&2; exit 1; }
  sed "s/$1_frame/f##_frame/; s/_$1/_##f/" found
}

by_symbol=$(declaration control 'extern [a-z ]* control_frame OVL_AT_control;')
by_address=$(declaration control '[a-z ]* control_frame \*frame = .*OVL_AT_control;')
by_priority=$(declaration filter '[a-z ]* filter_frame \*frame = .*OVL_FOR_filter(priority);')

# Each way of finding a frame defines FRAME(f), which points `frame` at that of the function f.
echo "#define FRAME(f) $by_symbol __auto_type frame = &OVL_AT_##f;" > symbol.h
printf '#include "frames.h"\n#define FRAME(f) %s\n' "$by_address" > address.h
printf '#include "frames.h"\n#define FRAME(f) %s\n' "$by_priority" > priority.h

cat > board.h <<'END'
#include <stdint.h>
#define OVL_NO_FRAME (__builtin_trap(), 0)
#define RAM ((void *)0x20000000)
#define IS_DIAGNOSING (*(volatile int *)0x40000000)
extern long (*const runs[])(int priority, int i);
void tester(int priority);
END

# This stands in for the controller. It prints what each of the firmware's runs returns. The
# processor's trap flag lets `tester` interrupt after every instruction, whenever the mode allows it.
cat > board.c <<'END'
#include <signal.h>
#include <stdio.h>
#include <sys/mman.h>
#include <x86intrin.h>
#include "board.h"

enum { trap_flag = 0x100 };

static void interrupt(int signal) { if (IS_DIAGNOSING) tester(1); }

static int can_map(void *page) {
  return mmap(page, 4096, PROT_READ | PROT_WRITE, MAP_PRIVATE | MAP_ANONYMOUS, -1, 0) == page;
}

int main(void) {
  if (!can_map(RAM) || !can_map((void *)&IS_DIAGNOSING)) return 1;
  signal(SIGTRAP, interrupt);
  for (int n = 0; runs[n]; n++) {
    __writeeflags(__readeflags() | trap_flag);
    long answer = runs[n](0, 0);
    __writeeflags(__readeflags() & ~trap_flag);
    printf("%ld\n", answer);
  }
}
END
cc -c board.c

# Lays out the file `description`, and compares what firmware.c answers with the file `expected`.
expect_answers() {
  "$PROGRAM" --emit header description > frames.h
  "$PROGRAM" --emit linker description > frames.ld
  for way in symbol address priority; do
    for level in 0 1 2 3 s z g fast; do
      cc -O$level -fno-pie -no-pie -include board.h -include $way.h firmware.c board.o frames.ld -o fw
      ./fw > answers
      if ! cmp -s answers expected; then
        echo "by $way, at -O$level: $(diff expected answers | grep -c '^>') of $1 went wrong"
        code=1
      fi
    done
  done
}

code=0

# `a`, `b` and `tester` all share their bytes.
cat > description <<'END'
memory 0x20000000 0x200000ff
modes driving diagnostics
function run 0
function a 8 align 4
function b 8 align 4
function tester 8 align 4
start run
call run -> a b in driving
switch run to diagnostics
switch run to driving
interrupt tester priority 1 in diagnostics
END

cat > firmware.c <<'END'
struct a_frame { int v[2]; };
struct b_frame { int v[2]; };
struct tester_frame { int v[2]; };

static int a(int priority, int i) { FRAME(a) frame->v[0] = 1; frame->v[1] = 2; return frame->v[i]; }
static int b(int priority, int i) { FRAME(b) frame->v[0] = 10; frame->v[1] = 20; return frame->v[i]; }
void tester(int priority) { FRAME(tester) frame->v[0] = frame->v[1] = 99; }

static long a_then_b(int priority, int i) {
  int x = a(priority, i);
  int y = b(priority, i);
  return x + y;
}

static long a_around_diagnostics(int priority, int i) {
  int x = a(priority, i);
  IS_DIAGNOSING = 1;
  IS_DIAGNOSING = 0;
  return x + a(priority, i + 1);
}

long (*const runs[])(int, int) = { a_then_b, a_around_diagnostics, 0 };
END

printf '11\n3\n' > expected
expect_answers 'the two examples'

# Generated firmware has to answer just as it does with its frames on the stack. Each run calls
# three functions of its own, which may call each other, with or without a loop and changes of mode.
awk '
function below(n) { seed = seed * 16807 % 2147483647; return int(seed / 256) % n }
function one_of(choices,  parts) { return parts[1 + below(split(choices, parts, "|"))] }
function call(name) { return name "(priority, " one_of("i|k|k + 1|1") ")" }

function define(name, callee,  type, size) {
  type = one_of("unsigned char|short|int|long|float|double")
  size = one_of("1|2|4")
  print "function " name " 32 align 8" > "description"
  print "struct " name "_frame { " type " v[" size "]; };"
  print "static inline " type " " name "(int priority, int i) {\n  FRAME(" name ")\n  int k;"
  print "  for (k = 0; k < " size "; k++) frame->v[k] = k + " below(9) one_of("| + i") ";"
  if (callee) {
    print "call " name " -> " callee > "description"
    print "  long inner = " call(callee) ";\n  frame->v[0] += inner;"
  }
  print one_of("|  frame->v[i % " size "] += 3;|  while (k--) frame->v[0] += frame->v[k];")
  print "  return frame->v[" one_of("0|i % " size) "];\n}"
}

BEGIN {
  seed = 1
  print "memory 0x20000000 0x20000fff\nmodes driving diagnostics" > "description"
  print "function tester 96 align 8\ninterrupt tester priority 1 in diagnostics" > "description"
  print "struct tester_frame { long v[12]; };"
  print "void tester(int priority) { FRAME(tester) for (int k = 0; k < 12; k++) frame->v[k] = -1; }"

  for (n = 0; n < 60; n++) {
    run = "run" n
    runs = runs run ", "
    define("c" n)
    define("b" n, one_of("||c" n))
    define("a" n, one_of("||b" n))
    print "function " run " 0\nstart " run > "description"
    print "call " run " -> a" n " b" n " c" n " in driving" > "description"
    print "switch " run " to diagnostics\nswitch " run " to driving" > "description"
    print "static long " run "(int priority, int i) {\n  long answer = 0;\n  int k = i;"
    print one_of("|  for (; k < i + 2; k++)") "  {"
    for (step = 0; step < 3; step++) {
      print "    long x" step " = " call(one_of("a|b|c") n) ";"
      print one_of("|    IS_DIAGNOSING = 1; IS_DIAGNOSING = 0;")
    }
    print "    answer += " one_of("x0 + x1 + x2|x0 * x1 - x2|(k ? x0 : x1) + x2") ";"
    print "  }\n  return answer;\n}"
  }

  print "long (*const runs[])(int, int) = { " runs "0 };"
}' > firmware.c

echo '#define FRAME(f) struct f##_frame local, *frame = &local;' > stack.h
cc -include board.h -include stack.h firmware.c board.o -o fw
./fw > expected
[ "$(wc -l < expected)" = 60 ]
expect_answers 'the 60 generated runs'

# README.md's examples compile as they stand, with the options that it names.
options='-O2 -Wcast-qual -Werror -fno-delete-null-pointer-checks'
"$PROGRAM" --emit header "$project/examples/brakes.txt" > frames.h
awk '/^```/ { file = /^```c$/ ? "example" ++count ".c" : ""; next } file { print > file }' "$readme"
cc $options -Wall -Wextra -c example1.c example2.c

# Those options refuse a pointer that loses `volatile`, and keep a frame at 0 from becoming a trap.
printf 'function a 4\nstart a\n' | "$PROGRAM" --emit header > frames.h
compile() {
  echo "struct a_frame { int v; }; void a(void) { FRAME(a) $1; }" > a.c
  cc $options -include string.h -include address.h -S a.c 2> err
}

compile 'frame->v = 1'
if grep -q ud2 a.s || compile '*(int *)&frame->v = 1' || compile 'memset(frame, 0, 4)'; then
  echo "README.md's options don't do what it says"
  code=1
fi

exit $code
