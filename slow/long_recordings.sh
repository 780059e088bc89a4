#!/bin/sh
# Runs tmp/main, which `stet build` writes, on long recordings of each way of numbering.
set -eu

top=$(cd "$(dirname "$0")/.." && pwd)
work=$(mktemp -d)
trap 'rm -r "$work"' EXIT
cd "$work"
PROGRAM="$top/tmp/main" python3 "$top/test/catalog.py" --long
