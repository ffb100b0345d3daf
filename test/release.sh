#!/bin/sh
# A program that merges uploads into a fleet can be released. The package's own release doesn't
# show that, since a caller's proves the package's claims again, for just the code that it uses.
set -eu

package=$PWD
work=$(mktemp -d)
trap 'rm -rf "$work"' EXIT

cd "$work"
stet new studio tool empty
cd studio
stet add "$package" studio/survivors
cat > src/main.stet <<'END'
import studio/survivors { Fleet, Sampler }

fn main() {
  var fleet = Fleet.new()
  fleet.merge_upload(Sampler.new(1).profile().encode())
  Console.print("{fleet.sessions}")
}
END

stet release
test "$(out/main)" = 1
