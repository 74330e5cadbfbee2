#!/bin/sh
# Releases apps that import the package, each in a project of its own. An app's release proves the
# package's guards again, for the app's own closures, so it can fail where this project's passes.
set -eu

package=$PWD
work=$(mktemp -d)
trap 'rm -rf "$work"' EXIT

# Prints the example in README.md that has this number.
example() {
  awk -v wanted="$1" '/^```/ { inside = /stet/ && ++count == wanted; next } inside' README.md
}

# Releases the program on standard input, under this name.
release() (
  program=$(cat)
  stet new "$work/$1" tool empty
  cd "$work/$1"
  stet add "$package" ink/penstroke
  printf '%s\n' "$program" > src/main.stet
  stet release
  out/main > /dev/null
)

example 1 | release first_example
example 2 | release second_example
sed 's|^import penstroke|import ink/penstroke|' test/apps/every_call.stet | release every_call
