#!/bin/sh
# Checks that a C compiler and a linker accept the symbols that $PROGRAM prints, and see the right
# values. README.md's advice on building firmware is tested by optimised.sh and reserved.sh.
set -eu

if ! command -v cc > /dev/null; then
  echo 'this needs a C compiler' > "$SKIP_FILE"
  exit 0
fi

cat > description <<'END'
memory 0x2000 0x207f
function main 8
function ctl.c:control 24 align 4
function filter 16 align 4
function old.logger 32
start main
call main -> ctl.c:control
call ctl.c:control -> filter
interrupt filter priority 2
END

cat > header.c <<'END'
#include "frames.h"
#include "boot.h"
#define OVL_NO_FRAME (-1)
#define BOOT_NO_FRAME (-2)
_Static_assert(OVL_START == 0x2000 && OVL_TOTAL == 64, "the memory");
_Static_assert(OVL_SIZE_filter == 16 && OVL_ALIGN_filter == 4, "the size");
_Static_assert(OVL_AT_ctl_c_control == 0x2008, "the only frame");
_Static_assert(OVL_FOR_filter(0) + 1 == 0x2021 && OVL_FOR_filter(3 & 2) == 0x2030, "two frames");
_Static_assert(OVL_FOR_filter(1) == -1, "no frame");
_Static_assert(BOOT_FOR_filter(0) == 0 && BOOT_FOR_filter(2) == -2, "another core");
END

"$PROGRAM" --emit header description > frames.h
printf 'function filter 1\nstart filter\n' | "$PROGRAM" --emit header --prefix BOOT > boot.h
cc -std=c11 -pedantic -Wall -Werror -fsyntax-only header.c

# Code that assumes one frame stops building once a second priority reaches it.
{ cat description; echo 'interrupt ctl.c:control priority 3'; } | "$PROGRAM" --emit header > frames.h
if cc -std=c11 -fsyntax-only header.c 2> err; then exit 1; fi
grep -q OVL_AT_ctl_c_control err

if ! cc -Wl,--version 2> /dev/null | grep -q GNU; then
  echo "the header passed, but the linker's form needs a GNU linker" > "$SKIP_FILE"
  exit 0
fi

cat > linked.c <<'END'
extern char OVL_P2_filter[], OVL_SIZE_filter[];
char *volatile frame = OVL_P2_filter, *volatile size = OVL_SIZE_filter;
int main(void) { return frame != (char *)0x2030 || size != (char *)16; }
END

"$PROGRAM" --emit linker description > frames.ld
cc -fno-pie -no-pie -o linked linked.c frames.ld
./linked
