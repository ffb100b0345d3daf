// Reads a profile that's laid out just as `encode` writes one, or as it did before there were
// peaks, without the general decoder.
//
// It gives up on anything else: a malformed profile, impossible totals, a count of 2^56 or more, or
// one of the other layouts that Stet's binary format allows. The general decoder then decides.

import ./profile { AgeBand, Cohort, Count, Peaks, Site, Tally, could_report }

internal type Layout = with_peaks | before_peaks

// A record, and the names `sessions`, `peak_size_sum`, `peak_sessions` and `rows`.
const profile_header: [u8; 9] = [0x84, 0xc9, 0x60, 0x15, 0x6f, 0x9c, 0x81, 0xaf, 0x99]

// The names of a row's eight fields, in the order that `read_row` reads them.
const row_names: [u8; 17] = [
  0x08, 0xe1, 0x1e, 0x9f, 0x40, 0x66, 0x6b, 0xde, 0x96, 0xbd, 0xd6, 0xdf, 0xd9, 0x16, 0xea, 0xbb,
  0xf7,
]

// The same two, without the names that begin with `peak`.
const header_before_peaks: [u8; 5] = [0x82, 0xc9, 0x60, 0xaf, 0x99]

const row_names_before_peaks: [u8; 13] = [
  0x06, 0xe1, 0x1e, 0x9f, 0x40, 0x66, 0x6b, 0xde, 0x96, 0xdf, 0xd9, 0xbb, 0xf7,
]

// This is added to the first byte of the number of rows.
const rows_kind: u64 = 0xa0

// A number under 24 is its own first byte. Otherwise that's 23 plus the number of bytes that
// follow.
const first_long_tag = 24
const eight_byte_tag = 31

// A row from before there were peaks has six fields, and each takes a byte at least.
const fewest_row_bytes = 6

// A row is read from a window of this many bytes, so that its reads need no checks of their own.
const window_size = 64

type Shift = Int where 0 <= it <= 8

// How to get a number out of the eight bytes that it begins, by the first of them. A number that's
// under its minimum has more bytes than it needs, or isn't one that's read here.
data Formats { shifts: [Shift; 256], masks: [Size; 256], minimums: [Size; 256] }

const formats = make_formats()

fn make_formats() -> Formats {
  var made = Formats { shifts: [0; 256], masks: [0; 256], minimums: [1; 256] }
  made.masks[..first_long_tag].fill(0xff)
  made.minimums[..first_long_tag].fill(0)
  for bytes in 1..8 {
    tag = first_long_tag + bytes - 1
    made.shifts[tag] = 8
    made.masks[tag] = (1 << (8 * bytes)) - 1
    made.minimums[tag] = max(1 << (8 * bytes - 8), first_long_tag)
  }

  made
}

// It's only right for the numbers that are read here.
inline fn length_of(tag: u8) -> Int { (max(Int(tag) - 23, 0) & 7) + 1 }

internal data Row { cohort: Cohort, tally: Tally }

internal spec fn allocated_bytes_in_rows(rows: [Row]) -> Int {
  rows.sum(row => row.tally.live_bytes + row.tally.dead_bytes)
}

internal spec fn live_bytes_in_rows(rows: [Row]) -> Int { rows.sum(row => row.tally.live_bytes) }

internal spec fn peak_bytes_in_rows(rows: [Row]) -> Int { rows.sum(row => row.tally.peak_bytes) }

// Whether a cohort's tally grew by just that cohort's rows.
internal spec fn adds_rows(after: Tally, before: Tally, rows: [Row], cohort: Cohort) -> Bool {
  after.live_bytes == before.live_bytes + rows.sum(row => row.share(cohort).live_bytes)
    and after.live_samples == before.live_samples + rows.sum(row => row.share(cohort).live_samples)
    and after.dead_bytes == before.dead_bytes + rows.sum(row => row.share(cohort).dead_bytes)
    and after.dead_samples == before.dead_samples + rows.sum(row => row.share(cohort).dead_samples)
    and after.peak_bytes == before.peak_bytes + rows.sum(row => row.share(cohort).peak_bytes)
    and after.peak_samples == before.peak_samples + rows.sum(row => row.share(cohort).peak_samples)
}

internal spec fn Row.share(self, cohort: Cohort) -> Tally {
  if @cohort == cohort { @tally } else { Tally {} }
}

internal type QuickReader {
  internal readonly sessions: Count,
  internal readonly peaks: Peaks,
  internal readonly rows_left: Size,
  internal readonly layout: Layout,
  rest: [u8],
}

internal inline fn QuickReader.of(input: [u8]) -> QuickReader? {
  claim never panics
  claim if result is some(reader) { reader.sessions > 0 }

  layout: Layout = if input.starts_with(profile_header) { :with_peaks } else { :before_peaks }
  (header, names) = match layout {
    :with_peaks => (profile_header[..], row_names[..])
    :before_peaks => (header_before_peaks[..], row_names_before_peaks[..])
  }

  body = try input.strip_prefix(header)
  var at: Size = 0, peaks = Peaks {}
  sessions = try read_total(body, edit at)
  if layout is :with_peaks {
    peaks.size_sum = try read_total(body, edit at)
    peaks.sessions = try read_total(body, edit at)
  }

  rows = try read_total(body, edit at, rows_kind)
  rest = try (try body.slice(at, body.size)).strip_prefix(names)

  // With this test, a caller can safely reserve memory for the number of rows.
  if sessions == 0 or rows == 0 or rows > rest.size / fewest_row_bytes { return none }
  QuickReader { sessions, peaks, rows_left: rows, layout, rest }
}

// Reads one of the numbers that come before the rows, where there's no window.
inline fn read_total(input: [u8], edit at: Size, kind: u64 = 0) -> Size? {
  (number, length) = try read_number((try input.slice(at, input.size)).load_le64_padded() ^ kind)
  at += length
  number
}

// Returns none at the end, or where it gives up.
internal inline fn QuickReader.next_row(edit self) -> Row? {
  claim never panics
  claim @sessions == old @sessions and @peaks == old @peaks
  claim @will_finish() == (old self).will_finish()
  claim if result is some(row) { row.tally.rests_on_samples() and row.tally.has_sample() }
  claim if result is some(row) {
    (old self).remaining() == [row] + @remaining() and @rows_left == old @rows_left - 1
  } else {
    (old self).remaining().is_empty()
      and @remaining().is_empty()
      and @is_finished() == @will_finish()
  }

  if @rows_left == 0 { return none }
  @rest.prefetch(1024)
  (row, length) = try first_row(@rest, @layout)
  @rest = @rest[length..]
  @rows_left -= 1
  row
}

// Whether it has read the whole input without giving up.
internal inline fn QuickReader.is_finished(self) -> Bool { @rows_left == 0 and @rest.is_empty() }

// The rows that it will give from now on.
internal spec fn QuickReader.remaining(self) -> [Row] { rows_in(@rest, @layout, @rows_left) }

internal spec fn QuickReader.will_finish(self) -> Bool { is_just_rows(@rest, @layout, @rows_left) }

// Whether a profile could have its sessions, its peaks and the rows that it will give.
internal spec fn QuickReader.has_possible_totals(self) -> Bool {
  allocated_bytes_in_rows(@remaining()) <= Int.max_value()
    and @peaks.are_possible(
      @sessions,
      peak_bytes_in_rows(@remaining()),
      allocated_bytes_in_rows(@remaining()),
    )
}

// A proof's lists have no limit, but `first_row` is ordinary code. No real input is too long for
// it, and a caller's release fails unless these two rule out the others.
spec fn rows_in(input: [u8], layout: Layout, most: Int) -> [Row] {
  if most <= 0 or input.size > Size.max_items() { return [] }
  (row, length) = first_row(input, layout) else return []
  [row] + rows_in(input[length..], layout, most - 1)
}

spec fn is_just_rows(input: [u8], layout: Layout, count: Int) -> Bool {
  if count <= 0 { return input.is_empty() }
  if input.size > Size.max_items() { return false }
  (_, length) = first_row(input, layout) else return false
  is_just_rows(input[length..], layout, count - 1)
}

// Returns the row that the input begins with, and its length.
inline fn first_row(input: [u8], layout: Layout) -> (Row, Int)? {
  claim never panics
  claim terminates
  claim if result is some((row, _)) { row.tally.rests_on_samples() and row.tally.has_sample() }

  // These take guards out of the fleet's loop, so long as they're short and both readers have them.
  claim if result is some((row, _)) { row.tally.live_bytes + row.tally.dead_bytes <= 1 << 57 }
  claim if result is some((_, length)) { 0 <= length <= input.size }

  // If the last rows had a function of their own, every row would be returned through memory.
  var padded = [u8(0); window_size]
  window = if input.size >= window_size {
    input[..window_size]
  } else {
    padded[..input.size].copy_from(input)
    padded[..]
  }

  (row, length) = try read_row(window, layout)
  if length > input.size { return none }
  (row, length)
}

inline fn read_row(window: [u8], layout: Layout) -> (Row, Int)? {
  require window.size == window_size
  claim if result is some((row, _)) { row.tally.live_bytes + row.tally.dead_bytes <= 1 << 57 }
  claim if result is some((_, length)) { 0 <= length <= window_size }

  var at = 0
  live_samples = try read_small(window, edit at)
  dead_bytes = try read_any(window, edit at)
  dead_samples = try read_small(window, edit at)
  age_band = try AgeBand.of(Int(window[at]))
  at += 1

  // Most rows have no peak samples, and are faster if they share no code with those that do.
  if layout is :with_peaks and window[at] != 0 {
    peak_samples = try read_small(window, edit at)
    site = try read_site(window, edit at)
    peak_bytes = try read_any(window, edit at)
    live_bytes = try read_any(window, edit at)
    if not could_report(
      live_bytes, live_samples, dead_bytes, dead_samples, peak_bytes, peak_samples,
    ) {
      return none
    }

    tally = Tally { live_bytes, live_samples, dead_bytes, dead_samples, peak_bytes, peak_samples }
    return (Row { cohort: Cohort { site, age_band }, tally }, at)
  }

  if layout is :with_peaks { at += 1 }
  site = try read_site(window, edit at)
  if layout is :with_peaks {
    // With no peak samples, there can be no peak bytes.
    if window[at] != 0 { return none }
    at += 1
  }

  live_bytes = try read_any(window, edit at)
  if not could_report(live_bytes, live_samples, dead_bytes, dead_samples, 0, 0) { return none }
  tally = Tally { live_bytes, live_samples, dead_bytes, dead_samples }
  (Row { cohort: Cohort { site, age_band }, tally }, at)
}

// Most counts of samples take one byte, and a hashed site takes nine. When a branch predicts that,
// the processor can start on the next field at once.
inline fn read_small(window: [u8], edit at: Int) -> Size? {
  tag = window[at]
  if tag >= first_long_tag { return read_any(window, edit at) }
  at += 1
  Size(tag)
}

inline fn read_site(window: [u8], edit at: Int) -> Site? {
  if window[at] != eight_byte_tag { return Site(u64(try read_any(window, edit at))) }
  site = window.load_le64(at + 1)
  at += 9
  if site < (1 << 56) { none } else { Site(site) }
}

inline fn read_any(window: [u8], edit at: Int) -> Size? {
  (number, length) = try read_number(window.load_le64(at))
  at += length
  number
}

// Returns the number that eight bytes begin with, and its length.
inline fn read_number(word: u64) -> (Size, Int)? {
  tag = u8.wrap(word)
  number = Int.wrap(word >> formats.shifts[tag]) & formats.masks[tag]
  if number < formats.minimums[tag] { return none }
  (number, length_of(tag))
}
