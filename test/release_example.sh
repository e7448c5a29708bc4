#!/bin/sh
# Releases README.md's first example from another project, and checks what it prints. A game's
# release proves some of the package's claims again, so it can fail where the package's own passes.

set -eu
. test/support/game.sh

# Prints README.md's first block in this language.
first_block() {
  awk -v fence="\`\`\`$1" 'inside && /^```/ { exit } inside; $0 == fence { inside = 1 }' \
    "$package/README.md"
}

first_block stet > src/main.stet
release_game
out/main > "$scratch/printed"

# The chart ends its last line, so printing it leaves an empty one.
{ first_block text; echo; } | diff - "$scratch/printed"
