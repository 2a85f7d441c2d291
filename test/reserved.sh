#!/bin/sh
# Links globals by README.md's linker script, whose RAM is 0x2000 to 0x2fff, and looks where they lie.
set -eu

project="$(dirname "$0")/.."

if ! command -v cc > /dev/null || ! ld --version 2> /dev/null | grep -q 'GNU ld'; then
  echo 'this needs a C compiler and GNU ld' > "$SKIP_FILE"
  exit 0
fi

awk '/^```/ { is_script = /^```ld$/; next } is_script' "$project/README.md" > fw.ld

# Compiles some globals, whose names begin with g, into the file $1.
compile() {
  echo "$2 void _start(void) {}" | cc -fno-pie -fno-asynchronous-unwind-tables -x c -c - -o "$1"
}

# Fails if the file fw has no global, or has one with a byte among the $2 that begin at $1.
expect_clear() {
  nm -S -t d fw | awk -v start=$(($1)) -v end=$(($1 + $2)) '
    $4 ~ /^g/ { count++; if ($1 < end && start < $1 + $2) is_hit = 1 }
    END { exit is_hit || !count }'
}

code=0

compile data.o 'int g = 5;'
"$PROGRAM" --emit linker "$project/examples/brakes.txt" > frames.ld
ld -T fw.ld data.o -o fw
expect_clear 0x2000 80 || { echo "a global lies on the example's frames"; code=1; }

# The script names none of the last three's sections, so ld chooses where they go.
compile zeroed.o 'int g;'
compile common.o 'int g __attribute__((common));'
compile mixed.o 'char g_first = 1; long g_data[3] = {1}; char g_zeroed[200];'
compile aligned.o 'char g_first = 1; _Alignas(256) char g_aligned[9];'
compile own_data.o 'int g __attribute__((section(".own"))) = 1;'
compile no_init.o 'int g __attribute__((section(".noinit")));'
compile every.o 'int g_data = 1, g_zeroed, g_kept __attribute__((section(".noinit")));'

# Firmware may well have the same lines in another order.
{ grep -v '^INCLUDE' fw.ld; grep '^INCLUDE' fw.ld; } > include_last.ld
awk '/^ *\.data / { held = $0; next } { print } /^ *\.bss / { print held }' fw.ld > bss_first.ld

# Or it may use the room beneath the frames.
sed 's/> RAM/> BELOW_FRAMES/' fw.ld > below.ld

# Wherever the frames are, the globals lie outside them or else the link fails. It has to succeed if
# the script is unchanged, and has plenty of RAM above the frames.
for start in 0x2000 0x2001 0x2004 0x2020 0x2100 0x2800 0x2fa0 0x2fb0; do
  for total in 1 80 4096; do
    printf 'memory %s 0xffff\nfunction main %s\nstart main\n' $start $total > description
    "$PROGRAM" --emit linker description > frames.ld
    for script in fw.ld include_last.ld bss_first.ld below.ld; do
      for globals in *.o; do
        case="$globals by $script, with $total bytes of frames at $start"
        if ld -T $script "$globals" -o fw 2> err; then
          expect_clear $start $total || { echo "$case: a global lies on the frames"; code=1; }
        elif [ $script = fw.ld ] && [ $((start + total)) -le $((0x2c00)) ]; then
          echo "$case: $(cat err)"
          code=1
        fi
      done
    done
  done
done

# Frames at the very end of RAM leave all the rest of it to the globals.
printf 'memory 0x2fb0 0x2fff\nfunction main 80\nstart main\n' | "$PROGRAM" --emit linker > frames.ld
ld -T below.ld every.o -o fw
expect_clear 0x2fb0 80

# In the wrong order, the link fails, and doesn't leave the globals at 0.
"$PROGRAM" --emit linker "$project/examples/brakes.txt" > frames.ld
if ld -T include_last.ld data.o -o fw 2> err; then exit 1; fi
grep -q 'MEMORY has to come after' err

exit $code
