// Why no sizes that hold the needs can add up to less than the least lengths.

part of squeezing

// From line `first` on, each length leaves room for the needs that start there, and no more.
spec fn are_least_from(first: Int, least: [i128], needs: [Need]) -> Bool {
  count = least.size - 1
  0 <= first <= count
    and least[count] == 0
    and (every need in needs {
      need.end <= count
        and (need.start < first or least[need.start] >= need.length + least[need.end])
    })
    and (every at in first..count { least[at] >= least[at + 1] })
    and every at in first..count {
      least[at] == least[at + 1] or any need in needs {
        need.start == at and least[at] == need.length + least[need.end]
      }
    }
}

proof fn least_is_no_more(least: [i128], needs: [Need], sizes: [Length], start: Int, end: Int) {
  require least.size == sizes.size + 1, are_least_from(0, least, needs), hold_all(sizes, needs)
  require 0 <= start <= end <= sizes.size, not is_straddled(start, end, needs)
  claim least[start] <= sizes[start..end].sum() + least[end]
  decreases end - start

  if start == end { return }
  least_is_no_more(least, needs, sizes, start + 1, end)
  if needs.first_where(
    need => need.start == start and least[start] == need.length + least[need.end]
  ) is some(need) {
    least_is_no_more(least, needs, sizes, need.end, end)
  }
}
