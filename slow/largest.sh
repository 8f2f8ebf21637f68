#!/bin/sh
# Plans a room of 40 by 40 meters, which takes about six minutes. Set PROGRAM to the full path of
# the built program.
set -eu
script=$(cd "$(dirname "$0")/../test" && pwd)/large.sh
folder=$(mktemp -d)
trap 'rm -r "$folder"' EXIT
cd "$folder"
sh "$script" 2000
