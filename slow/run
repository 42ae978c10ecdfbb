#!/bin/sh
# Builds the server, and runs each script in this folder on it, as `stet test --scripts` does for
# those in test/. Each takes over a minute, and needs up to 25 GB under TMPDIR.
set -e
cd "$(dirname "$0")/.."
stet build
project=$PWD
export PROGRAM="$project/tmp/main" PYTHONPATH="$project/test" PORT="${PORT:-8090}"

folder=
trap 'rm -rf "$folder"' EXIT
for script in "$project"/slow/*.py; do
  folder=$(mktemp -d)
  (cd "$folder" && DATA=data "$script")
  rm -rf "$folder"
  echo "passed: ${script##*/}"
done
