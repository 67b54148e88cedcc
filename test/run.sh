#!/bin/sh
# Sends a dump through the built program, $PROGRAM, by pipes. It runs in an empty folder.
set -eu

frame() {
  printf 'ITEM: TIMESTEP\n%s\nITEM: NUMBER OF ATOMS\n1\n' "$1"
  printf 'ITEM: BOX BOUNDS pp pp pp\n0 10\n0 10\n0 10\nITEM: ATOMS id x y z\n1 %s\n' "$2"
}

{ frame 0 '1.234 9.999 0'; frame 5 '1.236 0.004 5'; } | "$PROGRAM" pack - -o run.ptq --grid 0.01
{ frame 0 '1.23 9.995 0'; frame 5 '1.24 0 5'; } > expected
"$PROGRAM" unpack run.ptq | diff expected -

# A dump that's redirected to standard input can be packed, but can't be replaced by its archive.
"$PROGRAM" pack - -o again.ptq --grid 0.001 < expected
if "$PROGRAM" pack - -o expected --grid 0.001 < expected 2> err; then exit 1; fi
grep -q 'one of the inputs' err
"$PROGRAM" unpack again.ptq | diff expected -

# Nor can one that's open for writing too, or that has been partly read.
{ echo 'a title'; cat expected; } > titled
if "$PROGRAM" pack - -o expected --grid 0.001 <> expected 2> err; then exit 1; fi
grep -q 'one of the inputs' err
if { read -r _; "$PROGRAM" pack - -o titled --grid 0.001; } < titled 2> err; then exit 1; fi
grep -q 'one of the inputs' err
{ read -r _; "$PROGRAM" pack - -o again.ptq --grid 0.001; } < titled
"$PROGRAM" unpack again.ptq | diff expected -

# An output that isn't a regular file is written in order, and isn't replaced.
mkfifo pipe
cat pipe > piped.ptq &
"$PROGRAM" pack expected -o pipe --grid 0.001
wait
cmp again.ptq piped.ptq
"$PROGRAM" unpack again.ptq -o /dev/stdout | diff expected -
"$PROGRAM" unpack again.ptq -o /dev/null

# A dump can come through a named pipe too.
cat expected > pipe &
"$PROGRAM" pack pipe -o piped.ptq --grid 0.001
wait
cmp again.ptq piped.ptq
