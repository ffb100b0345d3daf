#!/bin/sh
# Releases the program on standard input as a studio would, and runs it. It gets a new project, with
# no more setup than README.md gives. Start this in the package's folder. It checks nothing by
# itself: test/fleet_caller.sh and slow/releases.sh give it their programs.
#
# The package's own release doesn't show that this works, since a caller's proves the package's
# claims again, for just the code that it uses and without proofs/found/.
set -eu

package=$PWD
work=$(mktemp -d)
trap 'rm -rf "$work"' EXIT
cd "$work"
cat > main.stet

{
  stet new studio tool empty
  cd studio
  stet add "$package" studio/survivors
  mv ../main.stet src/main.stet
  if grep -q 'Heap\.new' src/main.stet; then echo '  may use Random' >> package.stet; fi
  stet release
} >&2

out/main
