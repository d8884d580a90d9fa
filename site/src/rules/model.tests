// Works out the score, the proposal and the fitting of her own dial from README.md's words, on a
// plain grid of counts. It calls none of the code that it checks.
import json
import random
import ./dial { Dial }
import ./groups { finest_grouping }
import ./helpers { played_as, table_of }
import ./mix_up { MixUp }
import ./own_dial { OwnDial, cut_midway }
import ./proposal { choose_groups, propose }
import ./shift { Shift }
import ./summary { rounds_played }

// A run of neighbors, as its first and last places in the grid, which start at 0.
type Span = (Int, Int)

fn grid_of(rows: [Text]) -> List<List<Int>> {
  rows.map(
    row => List.filled_by(rows.size, called => row.bytes.count(digit => Int(digit - '1') == called))
  )
}

fn inside(grid: [List<Int>], span: Span) -> Int {
  (first, last) = span
  grid[first..last + 1].sum(row => row[first..last + 1].sum())
}

// Each row has four calls. A span needs three in four of them all, and two from every row.
fn passes(grid: [List<Int>], span: Span) -> Bool {
  (first, last) = span
  inside(grid, span) >= 3 * (last - first + 1)
    and grid[first..last + 1].all(row => row[first..last + 1].sum() >= 2)
}

// Each bit of `cuts` says whether the dial is cut after that setting.
fn spans_of(cuts: Int, size: Int) -> List<Span> {
  var spans = List<Span>(), first = 0
  for last in 0..size {
    if last < size - 1 and ((cuts >> last) & 1) == 0 { continue }
    spans.push((first, last))
    first = last + 1
  }

  spans
}

// The most groups win, then the most calls inside them, and then the widest at the thick end.
fn best_spans(grid: [List<Int>]) -> List<Span> {
  groupings = List.filled_by(1 << (grid.size - 1), cuts => spans_of(cuts, grid.size))
  clear = groupings.filter(spans => spans.all(span => passes(grid, span)))
  best = clear.max_by(
    spans => (
      spans.size,
      spans.sum(span => inside(grid, span)),
      spans.reversed().map(span => span.1 - span.0),
    )
  )
  best else panic("the whole dial is always one clear group")
}

fn proposed_spans(grid: [List<Int>]) -> List<Span> {
  (best, size) = (best_spans(grid), grid.size)
  if best.size == 1 { return spans_of(1 << ((size - 1) / 2), size) }
  if best.size < size { return best }

  pairs = List.filled_by(size - 1, i => (grid[i][i + 1] + grid[i + 1][i], i))
  (_, closest) = pairs.max() else panic("there's always a pair")
  spans_of(~(1 << closest), size)
}

// A block by someone who misses `misses` times in ten, by up to `reach` settings.
fn calls(size: Int, misses: Int, reach: Int, seed: Int) -> List<Text> {
  var rng = random.new(seed)
  List.filled_by(
    size,
    i => List
      .filled_by(4, _ => {
        error = if rng.below(10) < misses { rng.between(-reach, reach) } else { 0 }
        "{(i + 1 + error).clamp(1, size)}"
      })
      .join(""),
  )
}

test "the groups and the proposed dial agree with trying every grouping" (seed: Int) {
  set_time_limit(2m)
  size = each(3, 5, 9)
  (misses, reach) = each((1, 1), (5, 1), (8, 2), (10, 8))
  rows = calls(size, misses, reach, seed)
  (grid, table) = (grid_of(rows), table_of(rows.map(row => row[..])))
  expect finest_grouping(table).map(group => (group.first - 1, group.last - 1)) == best_spans(grid)

  spans = proposed_spans(grid)
  thicknesses = spans.map(span => 16 + 24 * (span.0 + span.1) / (size - 1))
  (groups, _) = choose_groups(table)
  expect groups.map(group => (group.first - 1, group.last - 1)) == spans
  expect cut_midway(Dial.house(size), groups).thicknesses == thicknesses

  // Only the nine gives her a dial to play.
  if size < 9 { return }
  own = propose(table).own
  expect spans_in(own) == spans and own.dial().thicknesses == thicknesses
}

// `blocks` has every block that she has finished on a dial of her own, as the dial, her boxes and
// its grid.
data Diary {
  proposal: List<Span>,
  current: List<Span>,
  blocks: List<(List<Span>, List<Span>, List<List<Int>>)>,
}

fn Diary.boxes_on(self, dial: [Span]) -> List<List<Span>> {
  @blocks.filter(block => block.0 == dial).map(block => block.1)
}

fn Diary.last_two(self, dial: [Span]) -> List<Int> {
  scores = @boxes_on(dial).map(boxes => Int(boxes.size))
  scores[max(0, scores.size - 2)..]
}

fn Diary.is_confirmed(self, dial: [Span]) -> Bool { @last_two(dial) == [Int(dial.size), dial.size] }

fn Diary.merged(self) -> List<Span>? {
  boxes = try @boxes_on(@current).last()
  if boxes.size == 1 {
    halves: List<Span> = [(0, 4), (5, 8)]
    return if @current == halves { none } else { halves }
  }

  if boxes.size == @current.size { return none }
  boxes.map(box => (@current[box.0].0, @current[box.1].1))
}

// The places of the two settings, and on how many slices she mixed them up.
fn Diary.worst_mix_up(self) -> (Int, Int, Int)? {
  (_, boxes, grid) = try @blocks.last_where(block => block.0 == @current)
  if boxes.size == @current.size { return none }

  var pairs = List<(Int, Int, Int)>()
  for a in 0..grid.size {
    for b in a + 1..grid.size { pairs.push((a, b, grid[a][b] + grid[b][a])) }
  }

  most = pairs.map(pair => pair.2).max()
  tied = pairs.filter(pair => pair.2 == most)
  boxed = tied.filter(((a, b, _)) => b == a + 1 and boxes.any(box => box.0 <= a and b <= box.1))
  (if boxed.is_empty() { tied } else { boxed }).max_by(((a, b, _)) => (a + b, a - b))
}

fn Diary.joined(self, a: Int, b: Int) -> List<Span>? {
  worst = try @worst_mix_up()
  if (worst.0, worst.1) != (a, b) or b > a + 1 or @current.size < 3 { return none }
  @current[..a].list() + [(@current[a].0, @current[b].1)] + @current[b + 1..]
}

fn Diary.split(self, place: Int) -> List<Span>? {
  (first, last) = try @current.get(place)
  if not @is_confirmed(@current) or @current.size > 7 or first == last { return none }
  thicker_half = (last - first + 1).ceil_div(2)
  @current[..place].list()
    + [(first, last - thicker_half), (last - thicker_half + 1, last)]
    + @current[place + 1..]
}

fn Diary.listed(self) -> List<List<Span>> {
  every_dial = List.filled_by(256, cuts => spans_of(cuts, 9))
  every_dial
    .filter(dial => dial == @current or dial == @proposal or not @boxes_on(dial).is_empty())
    .sorted_by(dial => (-dial.size, dial))
}

fn Diary.printed(self) -> List<Span> {
  var best = List<Span>()
  for (dial, _, _) in @blocks {
    if @is_confirmed(dial) and dial.size >= best.size { best = dial }
  }

  if best.is_empty() { @current } else { best }
}

fn spans_in(own: OwnDial) -> List<Span> {
  own.runs.map(run => (Int(run.first) - 1, Int(run.last) - 1))
}

fn named_in(shift: Shift) -> (Int, Int, Int)? {
  latest = try shift.outcome(:own)
  worst = try latest.worst_mix_up()
  (Int(worst.thinner) - 1, Int(worst.thicker) - 1, worst.slices(latest.table))
}

// Takes one step at random, in the shift and in the diary. Most blocks on her own dial are good.
fn take_step(edit shift: Shift, edit diary: Diary, seed: Int) {
  var rng = random.new(seed)
  own = shift.current_dial() else panic("she has played the nine")
  var asked_for: List<Span>? = none
  match rng.below(14) {
    0 => {
      rows = calls(9, 6, rng.between(0, 3), rng.below(2))
      expect shift.record(:nine, played_as(Dial.house(9), rows))
      proposal = proposed_spans(grid_of(rows))
      if proposal != diary.proposal { diary = Diary { ..diary, proposal, current: proposal } }
    }
    1 | 2 => {
      asked_for = diary.merged()
      expect shift.refit(:merge(own)) == (asked_for is not none)
    }
    3 | 4 | 5 => {
      place = rng.below(diary.current.size + 1)
      asked_for = diary.split(place)
      expect shift.refit(:split(own, place + 1)) == (asked_for is not none)
    }
    6 => {
      place = rng.below(diary.listed().size)
      asked_for = diary.listed()[place]
      expect shift.refit(:pick(shift.listed_dials()[place]))
    }
    7 | 8 => {
      // She mostly asks for her worst mix-up, but a stale button could ask for any pair.
      var a = rng.below(8), b = a + 1 + rng.below(8 - a)
      if rng.below(4) > 0 and diary.worst_mix_up() is some(worst) { (a, b) = (worst.0, worst.1) }
      asked_for = diary.joined(a, b)
      pair = MixUp { thinner: a + 1, thicker: b + 1 }
      expect shift.refit(:join(own, pair)) == (asked_for is not none)
    }
    else => {
      rows = calls(diary.current.size, if rng.below(3) == 0 { 7 } else { 1 }, 1, seed)
      dial = Dial(diary.current.map(span => 16 + 3 * (span.0 + span.1)))
      expect shift.record(:own, played_as(dial, rows))
      diary.blocks.push((diary.current, best_spans(grid_of(rows)), grid_of(rows)))
    }
  }

  if asked_for is some(dial) { diary.current = dial }
}

test "her dials agree with a diary of every block, through any changes and reloads" (seed: Int) {
  set_time_limit(5m)
  rows = calls(9, 8, 2, seed)
  proposal = proposed_spans(grid_of(rows))
  var shift = Shift()
  var diary = Diary { proposal, current: proposal, blocks: [] }
  var rng = random.new(seed)
  expect shift.record(:nine, played_as(Dial.house(9), rows))

  for _ in 0..40 {
    take_step(edit shift, edit diary, rng.below(1 << 48))
    shift = Shift.from_saved(json.encode(shift)) else panic("it should read back")
    expect shift.current_dial().map(spans_in) == diary.current
    expect shift.listed_dials().map(spans_in) == diary.listed()
    for own in shift.listed_dials() {
      scores = shift.fitting.scores(own)
      last_two = [scores?.previous, scores?.latest].filter_map(block => block?.kept_apart())
      expect last_two.map(score => Int(score)) == diary.last_two(spans_in(own))
      expect shift.fitting.is_confirmed(own) == diary.is_confirmed(spans_in(own))
    }

    expect named_in(shift) == diary.worst_mix_up()
    expect shift.printed_dial().map(spans_in) == diary.printed()
    counted = rounds_played(shift).first_where(row => row.round == :own)
    expect counted?.kept_apart == diary.last_two(diary.printed()).last()
  }
}
