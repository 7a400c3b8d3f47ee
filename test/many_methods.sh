#!/bin/sh
# A script in Stet is a development build, which takes nearly twice as long to choose bodies. The
# bound on time is for what a user would run, so this needs an ordinary build.
set -eu

folder=$(mktemp -d)
trap 'rm -rf "$folder"' EXIT

stet build bench/many_methods.stet -o "$folder/many_methods"
"$folder/many_methods"
