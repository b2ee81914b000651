#!/bin/sh
# Releases programs that import the package as README.md says, and checks what they print. Each one
# proves the claims that it relies on for itself, without proofs/found/, so the package's own proof
# doesn't show that they can. Run this from the package's folder.

set -eu

package=$PWD
work=$(mktemp -d)
trap 'rm -rf "$work"' EXIT
failed=0

# Takes a name, the program's code, and the lines that it should print.
check() {
  name=$1 code=$2
  shift 2
  start=$(date +%s)
  if release "$name" "$code" > "$work/log" 2>&1 && printed=$("$work/$name/out/main"); then
    if [ "$printed" = "$(printf '%s\n' "$@")" ]; then
      echo "$name: released in $(($(date +%s) - start)) s"
      return
    fi

    echo "$name: FAILED, since it printed: $printed"
  else
    echo "$name: FAILED"
    tail -n 20 "$work/log"
  fi

  failed=1
}

release() (
  stet new "$work/$1" tool empty \
    && cd "$work/$1" \
    && stet add "$package" stones/gemfit \
    && printf '%s\n' "$2" > src/main.stet \
    && stet release
)

example() {
  awk -v wanted="$1" '/^```/ { on = /stet/ && ++count == wanted; next } on' README.md
}

pyramid=$(example 1 | sed -n '/^fn pyramid/,/^}/p')

check fitting "$(example 1)" \
  'Point { x: 0, y: 0, z: 100 }' 100 'It fits' 'Blocked by Direction { x: 1, y: 1, z: 1 }'
check planning "$(example 2)
$pyramid" 6.928 'true, false' '1833493649 at Point { x: 6, y: 6, z: 6 }' 'Gem 1 takes 0.39'
check cutting "$(example 3)
$pyramid" '(6, 6, 6)' '(6, 6, 79)' '(6, 79, 6)' '(79, 6, 6)' 0.33974596

exit $failed
