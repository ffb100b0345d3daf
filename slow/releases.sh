#!/bin/sh
# A program can be released, whichever of the package's calls it makes, and so can each of
# README.md's examples. Start this in the package's folder. It takes about two minutes.
set -eu

caller=callers/every_call.stet

# A call that's added to the package has to be added to that program too.
calls=$(stet doc survivors.stet --quiet | sed -n 's/^pub fn \([A-Za-z_.]*\)(.*/\1/p')
test -n "$calls"
for call in $calls; do
  # Its variables are named for their types, as site_totals is.
  pattern=$(echo "$call" | sed 's/\([a-z]\)\([A-Z]\)/\1_\2/g')
  grep -qiF "$pattern(" $caller || { echo "$caller doesn't call $call"; exit 1; }
done

sed 's|^import survivors|import studio/survivors|' $caller | callers/release.sh

examples=$(grep -c '^```stet' README.md)
for wanted in $(seq "$examples"); do
  awk -v wanted="$wanted" '
    /^```/ { is_wanted = $0 == "```stet" && ++seen == wanted; next }
    is_wanted
  ' README.md | callers/release.sh
done

echo "released $caller, and README.md's $examples examples"
