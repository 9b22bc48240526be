#!/bin/sh
# Runs the program in README.md, and compares what it prints with the output that's shown there.
set -e

block() { sed -n "/^\`\`\`$1\$/,/^\`\`\`\$/p" README.md | grep -v '^```'; }

# Inside this project, the package is imported without a scope.
mkdir -p tmp
block stet | sed 's|^import art/canvas|import canvas|' > tmp/readme.stet
stet build tmp/readme.stet --dev -o tmp/readme
tmp/readme > tmp/readme.txt
block text | diff - tmp/readme.txt
