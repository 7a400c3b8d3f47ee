#!/bin/sh
# A script in Stet is a development build, whose allocator holds on to over 60 MB of the caller's
# own lists, even if they're never loaded. So the whole program's memory needs an ordinary build.
set -eu

folder=$(mktemp -d)
trap 'rm -rf "$folder"' EXIT

stet build bench/refusals.stet -o "$folder/refusals"
"$folder/refusals"
