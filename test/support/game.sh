# Makes a game's project that has added this package, and goes into it. It's removed on exit.
# Source this from the package's folder.

package=$PWD
scratch=$(mktemp -d)
trap 'rm -rf "$scratch"' EXIT

cd "$scratch"
stet new game tool
cd game
stet add "$package" dojo/sparring
rm -r src/rules.stet src/main.tests test

# Proves src/main.stet, and releases it as out/main.
release_game() {
  stet needs src/main.stet --fix && stet prove && stet release
}
