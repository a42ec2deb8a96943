#!/bin/sh
# Runs the example in README.md, and compares what it prints with the values in its comments.
set -eu

folder=tmp/readme
mkdir -p $folder
trap 'rm -r $folder' EXIT

# Inside its own project, the package is imported without a scope.
sed -n '/^```stet$/,/^```$/p' README.md | sed -e '/^```/d' -e 's|stats/tdigest|tdigest|' > $folder/main.stet
sed -n 's|.*Console\.print.*  // ||p' $folder/main.stet > $folder/expected
test -s $folder/expected

stet run $folder/main.stet > $folder/printed
diff $folder/expected $folder/printed
