part of exceptions

// The differences in a copy of the next few fares carry on from the earlier ones.
proof fn differences_join(
  first: Int,
  supplied: [u32],
  predicted: [u32],
  start: Int,
  next_supplied: [u32],
  next_predicted: [u32],
  count: Int,
) {
  require start >= 0, count >= 0, start + count <= supplied.size, start + count <= predicted.size
  require count <= next_supplied.size, count <= next_predicted.size
  require every at in 0..count {
    next_supplied[at] == supplied[start + at] and next_predicted[at] == predicted[start + at]
  }

  decreases count
  claim differences(first, supplied, predicted, start + count)
    == differences(first, supplied, predicted, start)
      + differences(first + start, next_supplied, next_predicted, count)

  if count > 0 {
    differences_join(first, supplied, predicted, start, next_supplied, next_predicted, count - 1)
  }
}

proof fn no_more_differences(first: Int, supplied: [u32], predicted: [u32], start: Int, end: Int) {
  require 0 <= start <= end <= supplied.size, end <= predicted.size
  require every at in start..end { supplied[at] == predicted[at] }
  decreases end
  claim differences(first, supplied, predicted, end)
    == differences(first, supplied, predicted, start)

  if start < end {
    no_more_differences(first, supplied, predicted, start, end - 1)
  }
}

proof fn group_has_differences(
  first: Int,
  supplied: [u32],
  predicted: [u32],
  at: Int,
  group: Group,
) {
  require at >= 0, at + group_size <= supplied.size, at + group_size <= predicted.size
  require group.first == first + at
  require every k in 0..group_size {
    has_bit(group.members, k) == (supplied[at + k] != predicted[at + k])
  }

  claim differences(first, supplied, predicted, at + group_size)
    == differences(first, supplied, predicted, at) + group.stations()
  claim if group.members == 0 { group.stations().size == 0 }

  bits_are_differences(first, supplied, predicted, at, group.members, group_size)
}

proof fn bits_are_differences(
  first: Int,
  supplied: [u32],
  predicted: [u32],
  at: Int,
  mask: u64,
  count: Int,
) {
  require at >= 0, count >= 0, at + count <= supplied.size, at + count <= predicted.size
  require every k in 0..count { has_bit(mask, k) == (supplied[at + k] != predicted[at + k]) }
  decreases count
  claim differences(first, supplied, predicted, at + count)
    == differences(first, supplied, predicted, at)
      + ones.list(mask, count).map(bit => first + at + bit)

  if count > 0 {
    bits_are_differences(first, supplied, predicted, at, mask, count - 1)
  }
}
