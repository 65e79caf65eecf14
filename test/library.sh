#!/bin/sh
# Uses the library from another project, as a company's own program would. It runs in an empty
# folder.
set -eu

project=$(cd "$(dirname "$0")/.." && pwd)
stet new user tool empty > /dev/null
cd user
stet add "$project" acme/approvals

# The example in README.md prints who has to act.
sed -n '/^```stet$/,/^```$/p' "$project/README.md" | grep -v '^```' > src/main.stet
stet run > out
echo mia | diff - out
