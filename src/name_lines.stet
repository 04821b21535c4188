// Checks and searches an image's station names where they lie, with a line feed after each.
import masks
import cpu/simd512
import ./ones
import ./units

part proofs/name_lines

pub spec fn are_names(lines: [u8]) -> Bool {
  decreases lines.size

  if lines.size == 0 { return true }
  end = lines.find_or_end('\n')
  end < lines.size and is_name(lines[..end]) and are_names(lines[end + 1..])
}

pub spec fn is_name(line: [u8]) -> Bool {
  opaque

  claim if result {
    line.size > 0 and line[line.size - 1] != '\r' and is_utf8(line)
  }

  0 < line.size <= 1 << 48
    and line[line.size - 1] != '\r'
    and line.utf8() is some(name)
    and units.is_printable_name(name)
}

// A byte-order mark at the start of the section isn't part of the first name.
pub spec fn starts_with_mark(lines: [u8]) -> Bool {
  lines.size >= 3 and lines[0] == 0xef and lines[1] == 0xbb and lines[2] == 0xbf
}

pub fn check(lines: [u8]) -> Bool {
  require lines.size > 0, lines[lines.size - 1] == '\n'
  claim if result { are_names(lines) and not starts_with_mark(lines) }

  if are_plain_ascii(lines) {
    proof ascii_lines_are_names(lines)
    return true
  }

  if lines.starts_with("\u{feff}") { return false }
  var rest = lines
  while rest.size > 0 {
    invariant are_names(rest) == are_names(lines)

    end = rest.find('\n') else return false
    name = rest[..end].utf8() else return false
    if end == 0 or rest[end - 1] == '\r' or not units.is_printable_name(name) { return false }
    prove is_name(rest[..end])
    rest = rest[end + 1..]
  }

  true
}

// Returns true if each line is printable ASCII, and starts with something other than a space.
simd fn are_plain_ascii(lines: [u8]) -> Bool {
  require lines.size > 0
  claim if result {
    every at in 0..lines.size { is_plain_at(lines, at) }
  }

  simd512.enable()
  var faults = u8(not (' ' < lines[0] <= '~'))
  for at in 1..lines.size {
    byte = lines[at]
    is_printable = (byte -% ' ' <= '~' - ' ') | (byte == '\n')
    starts_blank = (lines[at - 1] == '\n') & (byte <= ' ')
    faults |= u8(not is_printable) | u8(starts_blank)
  }

  faults == 0
}

// Returns the number of the first line that's the name.
pub fn find(lines: [u8], name: Str) -> Size? {
  spec is_sound = are_names(lines) and not name.has('\n')
  claim if is_sound { result == lines.line_list().find(name.bytes) }
  claim if result is some(line) { line <= lines.size }

  whole_line = "\n{name}\n"
  prove every at in 1..lines.size + 1 {
    is_line_at(lines, name, at) == appears_at(lines, whole_line, at - 1)
  }

  if lines.starts_with(name) and lines.get(name.size) == '\n' { return 0 }

  found = lines.find_bytes(whole_line)
  proof if is_sound {
    first_such_line(lines, name, if found is some(feed) { feed + 1 } else { lines.size })
  }

  count(lines[..(try found) + 1])
}

pub simd fn count(lines: [u8]) -> Size {
  claim result == feeds(lines)

  var total: Size = 0, at: Size = 0
  while at + 64 <= lines.size {
    invariant total <= at <= lines.size and total == feeds(lines[..at])

    mask = masks.bitmask_x64(k => lines[at + k] == '\n')
    proof mask_counts_feeds(lines, at, mask, 64)
    total += ones.total(mask)
    at += 64
  }

  total + lines[at..].count(byte => byte == '\n')
}

pub spec fn feeds(lines: [u8]) -> Int { lines.count(byte => byte == '\n') }
