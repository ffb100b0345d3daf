#!/bin/sh
# A program can be released, whichever of the package's calls it makes, and so can each of
# README.md's examples, which print what it shows. Start this in the package's folder. It takes about
# two minutes.
set -eu

caller=callers/every_call.stet

# A call that's added to the package has to be added to that program too.
calls=$(stet doc survivors.stet --quiet | sed -n 's/^pub fn \([A-Za-z_.]*\)(.*/\1/p')
test -n "$calls"
for call in $calls; do
  # Its variables are named for their types, as site_totals is.
  pattern=$(echo "$call" | sed 's/\([a-z]\)\([A-Z]\)/\1_\2/g')
  grep -qiF "$pattern(" $caller || { echo "$caller doesn't call $call"; exit 1; }
done

sed 's|^import survivors|import studio/survivors|' $caller | callers/release.sh

# Prints one of README.md's blocks, given its language and its number among those.
readme_block() {
  awk -v fence="\`\`\`$1" -v wanted="$2" '
    /^```/ { is_wanted = $0 == fence && ++seen == wanted; next }
    is_wanted
  ' README.md
}

examples=$(grep -c '^```stet' README.md)
for example in $(seq "$examples"); do
  printed=$(readme_block stet "$example" | callers/release.sh)
  test "$printed" = "$(readme_block text "$example")" || {
    echo "README.md's example $example printed: $printed"
    exit 1
  }
done

echo "released $caller, and README.md's $examples examples"
