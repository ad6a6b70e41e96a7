#!/bin/sh
# Does what a newcomer would: adds the package to a new project, pastes in README.md's example, and
# releases it. An importer proves again each claim that it relies on, and can fail where
# `stet prove` passes here.
set -eu

package=$PWD
project=$(mktemp -d)
trap 'rm -rf "$project"' EXIT
cd "$project"

stet new . tool empty
stet add "$package" stats/triage
sed -n '/^```stet$/,/^```$/{/^```/!p;}' "$package/README.md" > src/main.stet
stet release

# The example's comments say what it prints.
sed -n 's|^ *show(review)  // ||p' src/main.stet > expected.txt
out/main | diff expected.txt -
