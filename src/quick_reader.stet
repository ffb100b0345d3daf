// Reads a profile that's laid out just as `encode` writes one, without the general decoder.
//
// It gives up on anything else: a malformed profile, impossible totals, a count of 2^56 or more, or
// one of the other layouts that Stet's binary format allows. The general decoder then decides.

import ./profile { AgeBand, Cohort, Count, Site, Tally }

// A record, and the names `sessions` and `rows`.
const profile_header: [u8; 5] = [0x82, 0xc9, 0x60, 0xaf, 0x99]

// The names of a row's six fields, in the order that `read_row` reads them.
const row_names: [u8; 13] = [
  0x06, 0xe1, 0x1e, 0x9f, 0x40, 0x66, 0x6b, 0xde, 0x96, 0xdf, 0xd9, 0xbb, 0xf7,
]

// This is added to the first byte of the number of rows.
const rows_kind: u64 = 0xa0

// A number under 24 is its own first byte. Otherwise that's 23 plus the number of bytes that
// follow.
const first_long_tag = 24
const eight_byte_tag = 31

// A row is read from a window of this many bytes, so that its reads need no checks of their own.
const window_size = 64

type Shift = Int where 0 <= it <= 8

// How to get a number out of the eight bytes that it begins, by the first of them. A number that's
// under its minimum has more bytes than it needs, or isn't one that's read here.
data Formats { shifts: [Shift; 256], masks: [Size; 256], minimums: [Size; 256] }

const formats = make_formats()

fn make_formats() -> Formats {
  var made = Formats { shifts: [0; 256], masks: [0; 256], minimums: [1; 256] }
  made.masks[..first_long_tag].fill(0xff)
  made.minimums[..first_long_tag].fill(0)
  for bytes in 1..8 {
    tag = first_long_tag + bytes - 1
    made.shifts[tag] = 8
    made.masks[tag] = (1 << (8 * bytes)) - 1
    made.minimums[tag] = max(1 << (8 * bytes - 8), first_long_tag)
  }

  made
}

// It's only right for the numbers that are read here.
inline fn length_of(tag: u8) -> Int { (max(Int(tag) - 23, 0) & 7) + 1 }

internal type QuickReader {
  internal readonly sessions: Count,
  internal readonly rows_left: Size,
  // The total of the rows that have been read, and of any earlier bytes that they're added to.
  internal readonly allocated_bytes: Count,
  rest: [u8],
}

internal inline fn QuickReader.of(input: [u8], earlier_bytes: Count = 0) -> QuickReader? {
  var rest = try input.strip_prefix(profile_header)
  (sessions, sessions_length) = try read_number(rest.load_le64_padded())
  rest = try rest.slice(sessions_length, rest.size)
  (rows, rows_length) = try read_number(rest.load_le64_padded() ^ rows_kind)
  rest = try (try rest.slice(rows_length, rest.size)).strip_prefix(row_names)

  // Each field takes a byte at least, so a caller can safely reserve memory for this many rows.
  if sessions == 0 or rows == 0 or rows > rest.size / 6 { return none }
  QuickReader { sessions, rows_left: rows, allocated_bytes: earlier_bytes, rest }
}

// Passes each row to `visit`, and returns whether it read the whole input without giving up.
internal inline fn QuickReader.read_rows(edit self, visit: fn(Cohort, Tally)) -> Bool {
  var padded = [u8(0); window_size]
  while @rows_left > 0 {
    @rest.prefetch(1024)
    if @rest.size < window_size { padded[..@rest.size].copy_from(@rest) }
    window = if @rest.size < window_size { padded[..] } else { @rest[..window_size] }
    (cohort, tally, length) = read_row(window) else return false
    @rest = @rest.slice(length, @rest.size) else return false
    @allocated_bytes =
      @allocated_bytes.checked_add(tally.live_bytes + tally.dead_bytes) else return false
    @rows_left -= 1
    visit(cohort, tally)
  }

  @rest.is_empty()
}

// Returns the row that a window begins with, and its length.
inline fn read_row(window: [u8]) -> (Cohort, Tally, Int)? {
  require window.size == window_size

  var at = 0
  live_samples = try read_small(window, edit at)
  dead_bytes = try read_any(window, edit at)
  dead_samples = try read_small(window, edit at)
  age_band = try AgeBand.of(Int(window[at]))
  at += 1
  site = try read_site(window, edit at)
  live_bytes = try read_any(window, edit at)

  if live_samples > live_bytes or dead_samples > dead_bytes { return none }
  (Cohort { site, age_band }, Tally { live_bytes, live_samples, dead_bytes, dead_samples }, at)
}

// Most counts of samples take one byte, and a hashed site takes nine. When a branch predicts that,
// the processor can start on the next field at once.
inline fn read_small(window: [u8], edit at: Int) -> Size? {
  tag = window[at]
  if tag >= first_long_tag { return read_any(window, edit at) }
  at += 1
  Size(tag)
}

inline fn read_site(window: [u8], edit at: Int) -> Site? {
  if window[at] != eight_byte_tag { return Site(u64(try read_any(window, edit at))) }
  site = window.load_le64(at + 1)
  at += 9
  if site < (1 << 56) { none } else { Site(site) }
}

inline fn read_any(window: [u8], edit at: Int) -> Size? {
  (number, length) = try read_number(window.load_le64(at))
  at += length
  number
}

// Returns the number that eight bytes begin with, and its length.
inline fn read_number(word: u64) -> (Size, Int)? {
  tag = u8.wrap(word)
  number = Int.wrap(word >> formats.shifts[tag]) & formats.masks[tag]
  if number < formats.minimums[tag] { return none }
  (number, length_of(tag))
}
