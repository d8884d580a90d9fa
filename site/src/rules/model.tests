// Works out the score and the proposal from README.md's words, on a plain grid of counts. It calls
// none of the code that it checks.
import random
import ./dial { Dial }
import ./groups { finest_split }
import ./helpers { table_of }
import ./proposal { propose }

// A run of neighbors, as its first and last places in the grid, which start at 0.
type Span = (Int, Int)

fn grid_of(rows: [Text]) -> List<List<Int>> {
  rows.map(
    row => List.filled_by(rows.size, called => row.bytes.count(digit => Int(digit - '1') == called))
  )
}

fn inside(grid: [List<Int>], span: Span) -> Int {
  (first, last) = span
  grid[first..last + 1].sum(row => row[first..last + 1].sum())
}

// Each row has four calls. A span needs three in four of them all, and two from every row.
fn passes(grid: [List<Int>], span: Span) -> Bool {
  (first, last) = span
  inside(grid, span) >= 3 * (last - first + 1)
    and grid[first..last + 1].all(row => row[first..last + 1].sum() >= 2)
}

// Each bit of `cuts` says whether the dial is cut after that setting.
fn spans_of(cuts: Int, size: Int) -> List<Span> {
  var spans = List<Span>(), first = 0
  for last in 0..size {
    if last < size - 1 and ((cuts >> last) & 1) == 0 { continue }
    spans.push((first, last))
    first = last + 1
  }

  spans
}

// The most groups win, then the most calls inside them, and then the widest at the thick end.
fn best_spans(grid: [List<Int>]) -> List<Span> {
  splits = List.filled_by(1 << (grid.size - 1), cuts => spans_of(cuts, grid.size))
  clear = splits.filter(spans => spans.all(span => passes(grid, span)))
  best = clear.max_by(
    spans => (
      spans.size,
      spans.sum(span => inside(grid, span)),
      spans.reversed().map(span => span.1 - span.0),
    )
  )
  best else panic("the whole dial is always one clear group")
}

fn proposed_spans(grid: [List<Int>]) -> List<Span> {
  (best, size) = (best_spans(grid), grid.size)
  if best.size == 1 { return spans_of(1 << ((size - 1) / 2), size) }
  if best.size < size { return best }

  pairs = List.filled_by(size - 1, i => (grid[i][i + 1] + grid[i + 1][i], i))
  (_, closest) = pairs.max() else panic("there's always a pair")
  spans_of(~(1 << closest), size)
}

// A block by someone who misses `misses` times in ten, by up to `reach` settings.
fn calls(size: Int, misses: Int, reach: Int, seed: Int) -> List<Text> {
  var rng = random.new(seed)
  List.filled_by(
    size,
    i => List
      .filled_by(4, _ => {
        error = if rng.below(10) < misses { rng.between(-reach, reach) } else { 0 }
        "{(i + 1 + error).clamp(1, size)}"
      })
      .join(""),
  )
}

test "the groups and the proposed dial agree with trying every split" (seed: Int) {
  set_time_limit(2m)
  size = each(3, 5, 9)
  (misses, reach) = each((1, 1), (5, 1), (8, 2), (10, 8))
  rows = calls(size, misses, reach, seed)
  (grid, table) = (grid_of(rows), table_of(rows.map(row => row[..])))
  expect finest_split(table).map(group => (group.first - 1, group.last - 1)) == best_spans(grid)

  proposal = propose(Dial.house(size), table)
  spans = proposed_spans(grid)
  expect proposal.groups.map(group => (group.first - 1, group.last - 1)) == spans
  expect proposal.dial.thicknesses == spans.map(span => 16 + 24 * (span.0 + span.1) / (size - 1))
}
