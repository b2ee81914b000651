#!/bin/sh
# Releases programs that import the package as README.md says, and checks what they print. Each one
# proves the claims that it relies on for itself, without proofs/found/, so the package's own proof
# doesn't show that they can. Run this from the package's folder.

set -eu

package=$PWD
work=$(mktemp -d)
trap 'rm -rf "$work"' EXIT
failed=0

# Takes a name, the program's code, and the lines that it should print.
check() {
  name=$1 code=$2
  shift 2
  start=$(date +%s)
  if release "$name" "$code" < /dev/null > "$work/log" 2>&1 \
    && printed=$("$work/$name/out/main"); then
    if [ "$printed" = "$(printf '%s\n' "$@")" ]; then
      echo "$name: released in $(($(date +%s) - start)) s"
      return
    fi

    echo "$name: FAILED, since it printed: $printed"
  else
    echo "$name: FAILED"
    tail -n 20 "$work/log"
  fi

  failed=1
}

release() (
  stet new "$work/$1" tool empty \
    && cd "$work/$1" \
    && stet add "$package" stones/gemfit \
    && printf '%s\n' "$2" > src/main.stet \
    && stet release
)

# Prints README.md's block of this kind.
block() {
  awk -v wanted="$1" '/^```/ { on = $0 == "```" wanted; next } on' README.md
}

check example "$(block stet)" "$(block text)"

placements='import stones/gemfit { Choice, Direction, Point, Room, Shape, full_size }

fn pyramid(size: gemfit.Coordinate) -> Shape {
  Shape.new([
    Point { x: 0, y: 0, z: 0 },
    Point { x: size, y: 0, z: 0 },
    Point { x: 0, y: size, z: 0 },
    Point { x: 0, y: 0, z: size },
  ])
}

fn main() {
  (crystal, gem) = (pyramid(100), pyramid(40))
  Console.print("{crystal.extreme(Direction { x: 1, y: 2, z: 3 })}")
  Console.print("{crystal.width(Direction { x: 0, y: 0, z: 5 }).to_float()}")

  room = Room.new(crystal: crystal, gem: gem)
  for step in [Point { x: 20, y: 20, z: 20 }, Point { x: 20, y: 20, z: 21 }] {
    match room.check(step) {
      :fits => Console.print("It fits")
      :blocked(block) => Console.print("Blocked by {crystal.faces[block.face].normal}")
    }
  }

  clearance = room.clearance(full_size, Point { x: 15, y: 16, z: 17 })
  Console.print(clearance.gap.to_float().to_fixed(3))
  Console.print("{clearance.keeps(6)}, {clearance.keeps(7)}")

  upside_down = Shape.new(gem.corners.map(p => Point { x: p.x, y: -p.y, z: -p.z }))
  best = Choice.best_of(crystal, [upside_down, gem], allowance: 5)
  Console.print("Gem {best.gem} takes {best.plan.share.to_fixed(2)}")
}'

check placements "$placements" \
  'Point { x: 0, y: 0, z: 100 }' 100 'It fits' 'Blocked by Direction { x: 1, y: 1, z: 1 }' \
  6.928 'true, false' 'Gem 1 takes 0.39'

# A release proves just what its program reaches. So each call in the README's tables is made alone,
# and then they're all made together.
program() {
  printf 'import stones/gemfit\n\n%s\n\nfn main() {\n%s\n}\n' "$parts" "$1"
}

parts='fn point(x: gemfit.Coordinate, y: gemfit.Coordinate, z: gemfit.Coordinate) -> gemfit.Point {
  gemfit.Point { x, y, z }
}

fn tips(size: gemfit.Coordinate) -> List<gemfit.Point> {
  [point(0, 0, 0), point(size, 0, 0), point(0, size, 0), point(0, 0, size)]
}

fn crystal() -> gemfit.Shape { gemfit.Shape.new(tips(100)) }
fn gem() -> gemfit.Shape { gemfit.Shape.new(tips(40)) }
fn up() -> gemfit.Direction { gemfit.Direction { x: 0, y: 0, z: 1 } }'

set --
all=
while IFS='|' read -r call value answer; do
  line="  Console.print(\"{$value}\")"
  check "$call" "$(program "$line")" "$answer"
  all="$all$line
"
  set -- "$@" "$answer"
done <<'CALLS'
new|crystal().corners.size|4
hull_of|gemfit.Shape.hull_of(tips(9) + [point(1, 1, 1)]).faces.size|4
level_sizes|crystal().level_sizes[0]|4
extreme|crystal().extreme(up()).z|100
width|crystal().width(up()).to_float()|100
check|gemfit.Room.new(crystal(), gem()).check(point(20, 20, 20)) is :fits|true
clearance|gemfit.Room.new(crystal(), gem()).clearance(1, point(1, 2, 3)).gap.to_float()|1
keeps|gemfit.Room.new(crystal(), gem()).clearance(1, point(1, 2, 3)).keeps(2)|false
plan|gemfit.Plan.new(crystal(), gem(), 5).size|1833493649
best_of|gemfit.Choice.best_of(crystal(), [gem()], 5).gem|0
list|gemfit.CuttingList.new(crystal(), gem(), 5).greatest_move|0.33974596
CALLS
check all "$(program "$all")" "$@"

exit $failed
