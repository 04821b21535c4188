part of name_lines

pub proof fn lines_are_names(lines: [u8]) {
  require are_names(lines)
  decreases lines.size
  claim is_utf8(lines) and lines.line_list().size == feeds(lines)
  claim every line in lines.line_list() { is_name(line) }

  if lines.size > 0 {
    end = lines.find_or_end('\n')
    lines_are_names(lines[end + 1..])
    prove lines == (lines[..end] + ['\n']) + lines[end + 1..]
    utf8_join(lines[..end], ['\n'])
    utf8_join(lines[..end] + ['\n'], lines[end + 1..])
    one_feed_fewer(lines, end, lines.size)
  }
}

proof fn one_feed_fewer(lines: [u8], first: Int, end: Int) {
  require first == lines.find_or_end('\n'), first < end <= lines.size
  claim feeds(lines[..end]) == 1 + feeds(lines[first + 1..end])

  count_range(lines[..first], byte => byte == '\n')
  prove lines[..end] == (lines[..first] + ['\n']) + lines[first + 1..end]
}

pub proof fn names_join(first: [u8], second: [u8]) {
  require are_names(first), are_names(second)
  decreases first.size
  claim are_names(first + second)
    and (first + second).line_list() == first.line_list() + second.line_list()
  claim if starts_with_mark(first + second) { starts_with_mark(first) or starts_with_mark(second) }

  if first.size > 0 {
    end = first.find_or_end('\n')
    prove (first + second).find_or_end('\n') == end
    prove (first + second)[..end] == first[..end]
      and (first + second)[end + 1..] == first[end + 1..] + second
    names_join(first[end + 1..], second)
  } else {
    prove first + second == second
  }
}

spec fn is_plain_at(lines: [u8], at: Int) -> Bool {
  require 0 <= at < lines.size

  if at == 0 or lines[at - 1] == '\n' {
    ' ' < lines[at] <= '~'
  } else {
    ' ' <= lines[at] <= '~' or lines[at] == '\n'
  }
}

proof fn ascii_lines_are_names(lines: [u8]) {
  require lines.size <= 1 << 48, lines.size == 0 or lines[lines.size - 1] == '\n'
  require every at in 0..lines.size { is_plain_at(lines, at) }
  decreases lines.size
  claim are_names(lines) and not starts_with_mark(lines)

  if lines.size > 0 {
    end = lines.find_or_end('\n')
    rest = lines[end + 1..]
    prove is_plain_at(lines, 0)
    prove every at in 0..end { ' ' <= lines[at] <= '~' } by { prove is_plain_at(lines, at) }
    ascii_line_is_name(lines[..end])
    prove every at in 0..rest.size { is_plain_at(rest, at) } by {
      prove is_plain_at(lines, end + 1 + at)
    }

    ascii_lines_are_names(rest)
  }
}

proof fn ascii_line_is_name(line: [u8]) {
  require 0 < line.size <= 1 << 48, line[0] != ' ', every byte in line { ' ' <= byte <= '~' }
  claim is_name(line)

  utf8_ascii(line)
  ascii_chars(line)
  prove not is_blank_char(utf8_chars(line)[0])
  unfold is_name(line)
}

proof fn ascii_chars(line: [u8]) {
  require every byte in line { byte < 128 }
  decreases line.size
  claim utf8_chars(line).size == line.size
    and every at, char in utf8_chars(line) { char == line[at] }

  if line.size > 0 { ascii_chars(line[1..]) }
}

spec fn is_line_at(lines: [u8], name: [u8], at: Int) -> Bool {
  appears_at(lines, name, at)
    and at + name.size < lines.size
    and lines[at + name.size] == '\n'
    and (at == 0 or lines[at - 1] == '\n')
}

proof fn line_is_between_feeds(lines: [u8], name: [u8], whole_line: [u8], at: Int) {
  require whole_line == ['\n'] + name + ['\n'], at > 0
  claim is_line_at(lines, name, at) == appears_at(lines, whole_line, at - 1)

  prove whole_line[0] == '\n' and whole_line[name.size + 1] == '\n'
  prove every k in 0..name.size { name[k] == whole_line[k + 1] }
}

proof fn first_line_is(lines: [u8], name: [u8]) {
  require are_names(lines), lines.size > 0, not name.has('\n')

  spec end = lines.find_or_end('\n')
  claim is_line_at(lines, name, 0) == (lines[..end] == name)
  claim end < lines.size and lines.line_list() == [lines[..end]] + lines[end + 1..].line_list()
}

// `start` is where the name first is, or the end if it's nowhere.
proof fn first_such_line(lines: [u8], name: [u8], start: Int) {
  require are_names(lines),
    not name.has('\n'),
    start == lines.size or is_line_at(lines, name, start)
  require every at in 0..start { not is_line_at(lines, name, at) }
  decreases lines.size
  claim (lines.line_list().find(name) else -1)
    == if start == lines.size { -1 } else { feeds(lines[..start]) }

  if lines.size > 0 { first_line_is(lines, name) }
  if start > 0 {
    skipped = lines.find_or_end('\n') + 1
    rest = lines[skipped..]
    prove every at in 0..start - skipped + 1 {
      is_line_at(rest, name, at) == is_line_at(lines, name, skipped + at)
    } by {
      line_in_rest(lines, name, skipped, at)
    }

    first_such_line(rest, name, start - skipped)
    one_feed_fewer(lines, skipped - 1, start)
    prove rest[..start - skipped] == lines[skipped..start]
    find_in_joined([lines[..skipped - 1]], rest.line_list(), name)
  }
}

proof fn line_in_rest(lines: [u8], name: [u8], skipped: Int, at: Int) {
  require 0 < skipped <= lines.size, lines[skipped - 1] == '\n', at >= 0
  claim is_line_at(lines[skipped..], name, at) == is_line_at(lines, name, skipped + at)
}

pub proof fn find_in_joined(first: [List<u8>], second: [List<u8>], name: [u8]) {
  claim ((first + second).find(name) else -1) == match first.find(name) {
    some(at) => at
    none => if second.find(name) is some(at) { first.size + at } else { -1 }
  }

  prove every at, line in first { (first + second)[at] == line }
  prove every at, line in second { (first + second)[first.size + at] == line }
}

proof fn mask_counts_feeds(lines: [u8], at: Int, mask: u64, size: Int) {
  require at >= 0, size >= 0, at + size <= lines.size
  require every k in 0..size { has_bit(mask, k) == (lines[at + k] == '\n') }
  decreases size
  claim feeds(lines[..at + size]) == feeds(lines[..at]) + ones.count(mask, size)

  if size > 0 { mask_counts_feeds(lines, at, mask, size - 1) }
}
