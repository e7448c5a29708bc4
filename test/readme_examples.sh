#!/bin/sh
# Runs README.md's three programs as it says to, and checks what they print. The first is released
# from another project too. A game's release proves some of the package's claims again, so it can
# fail where the package's own passes.

set -eu
. test/support/game.sh

# Prints one of README.md's blocks in a language, counting from 1.
block() {
  awk -v fence="\`\`\`$1" -v wanted="$2" \
    'inside && /^```/ { exit } inside; $0 == fence && ++seen == wanted { inside = 1 }' \
    "$package/README.md"
}

# Checks that a command prints an example's output. A chart ends its last line, so printing it
# leaves an empty one.
prints() {
  example=$1
  shift
  "$@" > "$scratch/printed"
  { block text "$example"; echo; } | diff - "$scratch/printed"
}

block stet 1 > src/main.stet
prints 1 stet run src/main.stet
release_game
prints 1 out/main

# The others are saved in the package's folder, so they get a copy of it.
mkdir "$scratch/sparring"
cd "$scratch/sparring"
cp -R "$package"/*.stet "$package/engine" "$package/demo" .
for example in 2 3; do
  block stet "$example" > demo/example.stet
  prints "$example" stet run demo/example.stet
done
