#!/bin/sh
# Releases new programs that import the package, as README.md says to. That proves many of the
# package's claims again, and a lemma that passes the gate can fail there. It takes a few minutes.
set -eu

package=$(cd "$(dirname "$0")/.." && pwd)
work=$(mktemp -d)
trap 'rm -rf "$work"' EXIT

# Prints README.md's first block of a kind.
first_block() {
  awk -v fence="\`\`\`$1" '$0 == fence { on = 1; next } on && /^```/ { exit } on' "$package/README.md"
}

# Releases the program on standard input, with no help from this machine's cache.
release() {
  stet new "$work/$1" tool empty < /dev/null
  cat > "$work/$1/src/main.stet"
  (cd "$work/$1" && stet add "$package" local/sidestep && stet release --fresh)
}

first_block stet | release example
"$work/example/out/main" > "$work/printed"
first_block text | diff - "$work/printed"

# A release only proves what its program reaches, so this one makes every call.
release everything <<'END'
import local/sidestep { Disk, Timing, Wall }
import vectors { vec2 }

fn main() {
  x = F64(Env.args().size)
  (here, still) = (vec2(x, 0.0), vec2(0.0, 0.0))
  a = Disk { position: here, radius: 0.5, velocity: still, preferred: here, top_speed: 1.0 }
  b = Disk { ..a, position: vec2(2.0, x), has_right_of_way: x > 0.0 }
  (wall, timing) = (Wall { start: vec2(x, 1.0), end: vec2(3.0, 1.0) }, Timing { horizon: 2.0 + x })
  Console.print("{sidestep.choose_velocities([a, b], timing, [wall])[0].is_safe}")
  Console.print("{sidestep.closest_approach(a, b).gap}")
  Console.print("{sidestep.collision_courses([a, b], timing.horizon).size}")
  Console.print("{sidestep.wall_contacts([a, b], timing.horizon, [wall]).size}")
  Console.print("{sidestep.constraint_on(a, b, timing).permits(still)}")
  Console.print("{sidestep.wall_constraint_on(a, wall, timing).permits(still)}")
}
END
"$work/everything/out/main"
echo "both programs were released"
