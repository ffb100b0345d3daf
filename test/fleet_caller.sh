#!/bin/sh
# A program that merges uploads into a fleet can be released. slow/releases.sh tries the other calls.
set -eu

printed=$(callers/release.sh <<'END'
import studio/survivors { Fleet, Sampler }

fn main() {
  var fleet = Fleet.new()
  fleet.merge_upload(Sampler.new(1).profile().encode())
  Console.print("{fleet.sessions}")
}
END
)

test "$printed" = 1
