#!/bin/sh
# A program that merges uploads into a fleet can be released, and can claim that doing so never
# panics. slow/releases.sh tries the other calls.
set -eu

printed=$(callers/release.sh <<'END'
import studio/survivors { Fleet, Sampler }

fn accept(edit fleet: Fleet, upload: [u8]) {
  claim never panics

  fleet.merge_upload(upload)
}

fn main() {
  var fleet = Fleet.new()
  accept(edit fleet, Sampler.new(1).profile().encode())
  Console.print("{fleet.sessions}")
}
END
)

test "$printed" = 1
