#!/bin/sh
# Releases apps that import the package, each in a project of its own. An app's release proves the
# package's guards again, for the app's own closures, so it can fail where this project's passes.
set -eu

package=$PWD
work=$(mktemp -d)
trap 'rm -rf "$work"' EXIT

# Prints the block in README.md that has this language, and this number among those that do.
block() {
  awk -v fence="\`\`\`$1" -v wanted="$2" \
    '/^```/ { inside = $0 == fence && ++count == wanted; next } inside' README.md
}

# Releases the program on standard input, under this name, and keeps what it prints.
release() (
  program=$(cat)
  stet new "$work/$1" tool empty
  cd "$work/$1"
  stet add "$package" ink/penstroke
  printf '%s\n' "$program" > src/main.stet
  stet release
  out/main > printed
)

for number in 1 2; do
  block stet $number | release example_$number
  block text $number | diff - "$work/example_$number/printed"
done

sed 's|^import penstroke|import ink/penstroke|' test/apps/every_call.stet | release every_call
