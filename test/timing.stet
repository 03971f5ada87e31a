// How the scripts beside this time a large grid. It has no `main`, so it isn't a script itself.

import gridtracks { Grid, Item, Layout, Length }
import tasks

// Lays out the grid, prints how long that took, and panics if it takes a minute. Each should take a
// few seconds at most, so that leaves room for a slow machine.
pub fn timed(
  label: Str,
  grid: Grid,
  items: [Item],
  width: Length,
  height: Length? = none,
) -> Layout {
  start = Clock.monotonic()
  limits = tasks.Limits { cpu: :total(60s) }
  layout = tasks.isolated(limits: limits, () => grid.lay_out(items, width, height)) catch e {
    Log.line("{label}: {e}")
    panic("the layout above was stopped")
  }

  elapsed = Clock.monotonic() - start
  Console.print("{label}: {items.size} items, {layout.rows.sizes.size} rows, {elapsed}")
  layout
}

pub fn check(is_right: Bool) {
  if not is_right { panic("the layout above is wrong") }
}
