#!/bin/sh
# Runs the commands in README.md's "Getting started", and checks that they print what it says.
set -eu
folder=$(mktemp -d)
trap 'rm -rf "$folder"' EXIT

# Prints the lines of README.md's code block in the language $1.
block() {
  sed -n '/^```'"$1"'$/,/^```$/p' README.md | sed '1d;$d'
}

# The package is copied without tmp/, where other scripts are writing.
mkdir "$folder/rxbuf"
for item in *; do
  case "$item" in
    tmp | out | dist) ;;
    *) cp -R "$item" "$folder/rxbuf" ;;
  esac
done

block sh > "$folder/commands"
block text > "$folder/expected"
cd "$folder"
sh -e commands > printed
test -s expected
tail -n "$(wc -l < expected)" printed | diff expected -
