#!/bin/sh
# A test has to compile to straight-line code, with one mask and one comparison beside the bounds
# check. So its time can't depend on the hierarchy, except through the cache.
set -eu

if [ "$(uname -m)" != x86_64 ]; then
  echo "this only reads x86-64 instructions" > "$SKIP_FILE"
  exit 0
fi

refuse() {
  printf '%s %s:\n%s\n' "$name" "$1" "$listing"
  exit 1
}

# How many of the instructions match a pattern.
count() { echo "$instructions" | grep -cE "^($1)$" || true; }

for name in one_find one_supports; do
  listing=$(stet asm "$name" bench/one_test.stet -v)
  instructions=$(echo "$listing" | sed -nE 's/^ {7}([a-z][a-z0-9]*).*/\1/p')

  if echo "$listing" | grep -i loop | grep -qv '^Outside any loop'; then refuse "has a loop"; fi
  [ "$(count 'call|rep.*')" -eq 0 ] || refuse "makes a call"
  [ "$(count and)" -eq 1 ] || refuse "should have one mask"
  [ "$(count 'cmp|test')" -eq 2 ] || refuse "should have a bounds check and one comparison"
  [ "$(count '.*')" -le 20 ] || refuse "has more than 20 instructions"
done
