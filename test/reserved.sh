#!/bin/sh
# Links globals by README.md's linker script, whose RAM is 0x2000 to 0x2fff, and looks where they lie.
set -eu

project="$(dirname "$0")/.."

if ! command -v cc > /dev/null || ! ld --version 2> /dev/null | grep -q 'GNU ld'; then
  echo 'this needs a C compiler and GNU ld' > "$SKIP_FILE"
  exit 0
fi

awk '/^```/ { is_script = /^```ld$/; next } is_script' "$project/README.md" > fw.ld

# A script that has no regions gets the usual ones.
grep -q MEMORY fw.ld || cat >> fw.ld <<'END'
MEMORY { FLASH (rx) : ORIGIN = 0x10000, LENGTH = 64K  RAM (rw) : ORIGIN = 0x2000, LENGTH = 4K }
SECTIONS { .text : { *(.text) } > FLASH  .data : { *(.data) } > RAM AT> FLASH  .bss : { *(.bss) } > RAM }
END

# Compiles some globals, whose names begin with g, into the file $1.
compile() {
  echo "$2 void _start(void) {}" | cc -fno-pie -fno-asynchronous-unwind-tables -x c -c - -o "$1"
}

# Fails if the file fw has no global, or has one with a byte among the $2 that begin at $1.
expect_clear() {
  nm -S -t d fw | awk -v start=$(($1)) -v end=$(($1 + $2)) '
    $4 ~ /^g/ { count++; if ($1 < end && start < $1 + $2) is_hit = 1 }
    END { exit is_hit || !count }'
}

code=0

compile data.o 'int g = 5;'
"$PROGRAM" --emit linker "$project/examples/brakes.txt" > frames.ld
ld -T fw.ld data.o -o fw
expect_clear 0x2000 80 || { echo "a global lies on the example's frames"; code=1; }

exit $code
