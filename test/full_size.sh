#!/bin/sh
# Its limits are for an optimized build, and a .stet script wouldn't get one.
set -e
folder=$(mktemp -d)
trap 'rm -r "$folder"' EXIT
stet build full_size/main.stet -o "$folder/full_size"
"$folder/full_size"
