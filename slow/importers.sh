#!/bin/sh
# Releases programs that import the package as README.md says, and checks what they print. Each one
# proves the claims that it relies on for itself, without proofs/found/, so the package's own proof
# doesn't show that they can. Run this from the package's folder.

set -eu

package=$PWD
work=$(mktemp -d)
trap 'rm -rf "$work"' EXIT
failed=0

# Takes a name, the program's code, and the lines that it should print.
check() {
  name=$1 code=$2
  shift 2
  start=$(date +%s)
  if release "$name" "$code" < /dev/null > "$work/log" 2>&1 \
    && printed=$("$work/$name/out/main"); then
    if [ "$printed" = "$(printf '%s\n' "$@")" ]; then
      echo "$name: released in $(($(date +%s) - start)) s"
      return
    fi

    echo "$name: FAILED, since it printed: $printed"
  else
    echo "$name: FAILED"
    tail -n 20 "$work/log"
  fi

  failed=1
}

release() (
  stet new "$work/$1" tool empty \
    && cd "$work/$1" \
    && stet add "$package" stones/gemfit \
    && printf '%s\n' "$2" > src/main.stet \
    && stet release
)

example() {
  awk -v wanted="$1" '/^```/ { on = /stet/ && ++count == wanted; next } on' README.md
}

pyramid=$(example 1 | sed -n '/^fn pyramid/,/^}/p')

check fitting "$(example 1)" \
  'Point { x: 0, y: 0, z: 100 }' 100 'It fits' 'Blocked by Direction { x: 1, y: 1, z: 1 }'
check planning "$(example 2)
$pyramid" 6.928 'true, false' '1833493649 at Point { x: 6, y: 6, z: 6 }' 'Gem 1 takes 0.39'
check cutting "$(example 3)
$pyramid" '(6, 6, 6)' '(6, 6, 79)' '(6, 79, 6)' '(79, 6, 6)' 0.33974596

# A release proves just what its program reaches. So each call in the README's tables is made alone,
# and then they're all made together.
program() {
  printf 'import stones/gemfit\n\n%s\n\nfn main() {\n%s\n}\n' "$parts" "$1"
}

parts='fn point(x: gemfit.Coordinate, y: gemfit.Coordinate, z: gemfit.Coordinate) -> gemfit.Point {
  gemfit.Point { x, y, z }
}

fn tips(size: gemfit.Coordinate) -> List<gemfit.Point> {
  [point(0, 0, 0), point(size, 0, 0), point(0, size, 0), point(0, 0, size)]
}

fn crystal() -> gemfit.Shape { gemfit.Shape.new(tips(100)) }
fn gem() -> gemfit.Shape { gemfit.Shape.new(tips(40)) }
fn up() -> gemfit.Direction { gemfit.Direction { x: 0, y: 0, z: 1 } }'

set --
all=
while IFS='|' read -r call value answer; do
  line="  Console.print(\"{$value}\")"
  check "$call" "$(program "$line")" "$answer"
  all="$all$line
"
  set -- "$@" "$answer"
done <<'CALLS'
new|crystal().corners.size|4
hull_of|gemfit.Shape.hull_of(tips(9) + [point(1, 1, 1)]).faces.size|4
level_sizes|crystal().level_sizes[0]|4
extreme|crystal().extreme(up()).z|100
width|crystal().width(up()).to_float()|100
check|gemfit.Room.new(crystal(), gem()).check(point(20, 20, 20)) is :fits|true
clearance|gemfit.Room.new(crystal(), gem()).clearance(1, point(1, 2, 3)).gap.to_float()|1
keeps|gemfit.Room.new(crystal(), gem()).clearance(1, point(1, 2, 3)).keeps(2)|false
plan|gemfit.Plan.new(crystal(), gem(), 5).size|1833493649
best_of|gemfit.Choice.best_of(crystal(), [gem()], 5).gem|0
list|gemfit.CuttingList.new(crystal(), gem(), 5).greatest_move|0.33974596
CALLS
check all "$(program "$all")" "$@"

exit $failed
