part of name_lines

pub proof fn lines_are_names(lines: [u8]) {
  require are_names(lines)
  decreases lines.size
  claim is_utf8(lines) and lines.line_list().size == feeds(lines)
  claim every line in lines.line_list() { is_name(line) }

  if lines.size > 0 {
    end = lines.find_or_end('\n')
    lines_are_names(lines[end + 1..])
    prove lines == (lines[..end] + ['\n']) + lines[end + 1..]
    utf8_join(lines[..end], ['\n'])
  }
}

pub proof fn names_join(first: [u8], second: [u8]) {
  require are_names(first), are_names(second)
  decreases first.size
  claim are_names(first + second)
    and (first + second).line_list() == first.line_list() + second.line_list()
  claim if starts_with_mark(first + second) { starts_with_mark(first) or starts_with_mark(second) }

  if first.size > 0 {
    end = first.find_or_end('\n')
    prove (first + second).find_or_end('\n') == end
    names_join(first[end + 1..], second)
  }
}

spec fn is_plain_at(lines: [u8], at: Int) -> Bool {
  require 0 <= at < lines.size

  if at == 0 or lines[at - 1] == '\n' {
    ' ' < lines[at] <= '~'
  } else {
    ' ' <= lines[at] <= '~' or lines[at] == '\n'
  }
}

proof fn ascii_lines_are_names(lines: [u8]) {
  require lines.size <= 1 << 48, lines.size == 0 or lines[lines.size - 1] == '\n'
  require every at in 0..lines.size { is_plain_at(lines, at) }
  decreases lines.size
  claim are_names(lines) and not starts_with_mark(lines)

  if lines.size > 0 {
    end = lines.find_or_end('\n')
    rest = lines[end + 1..]
    prove is_plain_at(lines, 0)
    prove every at in 0..end { ' ' <= lines[at] <= '~' } by { prove is_plain_at(lines, at) }

    ascii_lines_are_names(rest)
  }
}

spec fn is_line_at(lines: [u8], name: [u8], at: Int) -> Bool {
  appears_at(lines, name, at)
    and at + name.size < lines.size
    and lines[at + name.size] == '\n'
    and (at == 0 or lines[at - 1] == '\n')
}

// `start` is where the name first is, or the end if it's nowhere.
proof fn first_such_line(lines: [u8], name: [u8], start: Int) {
  require are_names(lines),
    not name.has('\n'),
    start == lines.size or is_line_at(lines, name, start)
  require every at in 0..start { not is_line_at(lines, name, at) }
  decreases lines.size
  claim (lines.line_list().find(name) else -1)
    == if start == lines.size { -1 } else { feeds(lines[..start]) }

  if start > 0 {
    skipped = lines.find_or_end('\n') + 1
    rest = lines[skipped..]

    first_such_line(rest, name, start - skipped)
  }
}

proof fn mask_counts_feeds(lines: [u8], at: Int, mask: u64, size: Int) {
  require at >= 0, size >= 0, at + size <= lines.size
  require every k in 0..size { has_bit(mask, k) == (lines[at + k] == '\n') }
  decreases size
  claim feeds(lines[..at + size]) == feeds(lines[..at]) + ones.count(mask, size)

  if size > 0 { mask_counts_feeds(lines, at, mask, size - 1) }
}
