#!/bin/sh
# Adds the library to a new project, as a user would, and plans a design there.
set -e

library=$(cd "$(dirname "$0")/.." && pwd)
work=$(mktemp -d)
trap 'rm -rf "$work"' EXIT
cd "$work"

stet new app tool empty
cd app
stet add "$library" shop/inkplan
cat > src/main.stet <<'END'
import shop/inkplan

fn main() {
  design = inkplan.parse("ink white opaque\nregion base white")
  Console.print(inkplan.plan_text(design, inkplan.plan(design)).trim_end())
}
END
stet run > out
printf '1. screen white: base\n1 screen, 0 flashes\n' | diff - out
