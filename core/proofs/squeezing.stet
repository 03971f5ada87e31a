// Why no sizes that hold the demands can add up to less than the least lengths.

part of squeezing

// From line `first` on, each length leaves room for the demands that start there, and no more.
spec fn are_least_from(first: Int, least: [i128], demands: [Demand]) -> Bool {
  count = least.size - 1
  0 <= first <= count
    and least[count] == 0
    and (every demand in demands {
      demand.end <= count
        and (demand.start < first or least[demand.start] >= demand.length + least[demand.end])
    })
    and (every at in first..count { least[at] >= least[at + 1] })
    and every at in first..count {
      least[at] == least[at + 1] or any demand in demands {
        demand.start == at and least[at] == demand.length + least[demand.end]
      }
    }
}

proof fn least_is_no_more(least: [i128], demands: [Demand], sizes: [Length], start: Int, end: Int) {
  require least.size == sizes.size + 1, are_least_from(0, least, demands), hold_all(sizes, demands)
  require 0 <= start <= end <= sizes.size, not is_straddled(start, end, demands)
  claim least[start] <= sizes[start..end].sum() + least[end]
  decreases end - start

  if start == end { return }
  least_is_no_more(least, demands, sizes, start + 1, end)
  if demands.first_where(
    demand => demand.start == start and least[start] == demand.length + least[demand.end]
  ) is some(demand) {
    least_is_no_more(least, demands, sizes, demand.end, end)
  }
}
