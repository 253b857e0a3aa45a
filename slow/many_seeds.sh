#!/bin/sh
# Runs the scripts of test/ on many more seeds than the gate does. Run `stet build` first.
set -eu
project=$(cd "$(dirname "$0")/.." && pwd)
export PROGRAM="$project/tmp/main"
folder=$(mktemp -d)
trap 'rm -r "$folder"' EXIT
cd "$folder"
"$project/test/seeds.py" --all
"$project/test/pages.py" 50
