// A correct model that edits itself at random and announces what it did. It keeps its tree as
// indented lines, and shares no logic with the package.

import auditor { Change, Extent, Item, Notification, Position, did, will }
import random

data Line { depth: Int, id: Text, value: Text }

// A place between lines where items can go.
data Gap { line: Int, position: Position }

// Some neighboring siblings, which with their descendants fill the lines from `start` to `end`.
data Run { start: Int, end: Int, position: Position, count: Int }

pub type Outline {
  rng: random.Rng,
  is_tree: Bool,
  counts_before_move: Bool,
  lines: List<Line> = [],
  serial: Int = 0,
  steps_left: Int = 0,
  sent: List<Notification> = [],
}

pub data Operation {
  before: List<Item>,
  stream: List<Notification>,
  after: List<Item>,
  counts_before_move: Bool = false,
}

pub fn Operation.changes(self) -> List<Change> {
  @stream.filter_map(sent => if sent.announcement is :did(change) { change } else { none })
}

// A seed makes the same changes, however their destinations are counted.
pub fn Outline.new(seed: Int, is_tree: Bool, counts_before_move: Bool = false) -> Outline {
  var outline = Outline { rng: random.new(seed), is_tree, counts_before_move }
  for _ in 0..outline.rng.below(7) { outline.insert() }
  outline
}

pub fn Outline.snapshot(self) -> List<Item> { nest(@lines) }

// Makes `steps` random changes.
pub fn Outline.operate(edit self, steps: Int) -> Operation {
  before = @snapshot()
  @sent.clear()
  @steps_left = steps
  while @steps_left > 0 {
    @steps_left -= 1
    match if @lines.is_empty() { 0 } else { @rng.below(9) } {
      0 | 1 => @insert()
      2 | 3 => @remove()
      4 | 5 => @move()
      6 | 7 => @update()
      else => @reset()
    }
  }

  Operation {
    before,
    stream: @sent.take(),
    after: @snapshot(),
    counts_before_move: @counts_before_move,
  }
}

// Sends a warning. Sometimes the model then updates some items before it makes the change.
fn Outline.warn(edit self, take extent: Extent) {
  @sent.push(will(extent, @snapshot()))
  if @steps_left > 0 and not @lines.is_empty() and @rng.below(5) == 0 {
    @steps_left -= 1
    @update()
  }
}

fn Outline.insert(edit self) {
  gap = pick_gap(edit @rng, @lines, @is_tree)
  added = @fresh_lines(1 + @rng.below(3))
  @warn(:insert(gap.position, nest(added).size))
  @paste(gap, added)
  @sent.push(did(:insert(gap.position, nest(added)), @snapshot()))
}

fn Outline.remove(edit self) {
  run = @pick_run()
  @warn(:remove(run.position, run.count))
  @lines.remove_range(run.start, run.end)
  @sent.push(did(:remove(run.position, run.count), @snapshot()))
}

fn Outline.move(edit self) {
  run = @pick_run()
  gap = pick_gap(edit @rng, @lines[..run.start] + @lines[run.end..], @is_tree)
  if gap.position == run.position { return }

  var to = copy gap.position
  if @counts_before_move {
    line = if gap.line <= run.start { gap.line } else { gap.line + run.end - run.start }
    to = position_after(@lines[..line], gap.position.size - 1)
  }

  @warn(:move(run.position, run.count, to))
  moved = copy @lines[run.start..run.end]
  @lines.remove_range(run.start, run.end)
  @paste(gap, moved)
  @sent.push(did(:move(run.position, run.count, to), @snapshot()))
}

fn Outline.update(edit self) {
  run = @pick_run()
  if @rng.below(2) == 0 { @warn(:update(run.position, run.count)) }

  var values = List<Text>()
  for at in run.start..run.end {
    if @lines[at].depth != @lines[run.start].depth { continue }
    value = @fresh()
    @lines[at].value = value
    values.push(value)
  }

  @sent.push(did(:update(run.position, values), @snapshot()))
}

// Replaces the whole model, or the children of one item, with new items.
fn Outline.reset(edit self) {
  var start = 0, end = @lines.size, parent = List<Int>()
  if @is_tree and @rng.below(4) > 0 {
    line = @rng.below(@lines.size)
    parent = position_after(@lines[..line], @lines[line].depth)
    start = line + 1
    end = line + subtree_size(@lines[line..])
  }

  added = @fresh_lines(@rng.below(4))
  if added.is_empty() and start == end { return }

  @warn(:reset(parent))
  @lines.remove_range(start, end)
  @paste(Gap { line: start, position: parent + [0] }, added)
  @sent.push(did(:reset(parent, nest(added)), @snapshot()))
}

// Makes new items, which in a tree may have children.
fn Outline.fresh_lines(edit self, count: Int) -> List<Line> {
  var lines = List<Line>()
  for _ in 0..count {
    depth = if @is_tree and lines.last() is some(above) { @rng.below(above.depth + 2) } else { 0 }
    lines.push(Line { depth, id: @fresh(), value: "" })
  }

  lines
}

fn Outline.paste(edit self, gap: Gap, pasted: [Line]) {
  first = pasted.first() else return
  indent = gap.position.size - 1 - first.depth
  indented = pasted.map(line => Line { ..line, depth: line.depth + indent })
  @lines.replace_range(gap.line, gap.line, indented)
}

fn pick_gap(edit rng: random.Rng, lines: [Line], is_tree: Bool) -> Gap {
  line = rng.below(lines.size + 1)
  shallowest = lines.get(line)?.depth else 0
  deepest = if is_tree and line > 0 { lines[line - 1].depth + 1 } else { 0 }
  depth = shallowest + rng.below(deepest - shallowest + 1)
  Gap { line, position: position_after(lines[..line], depth) }
}

fn Outline.pick_run(edit self) -> Run {
  start = @rng.below(@lines.size)
  depth = @lines[start].depth
  most = 1 + @rng.below(2)
  var end = start, count = 0
  while count < most and @lines.get(end)?.depth == depth {
    end += subtree_size(@lines[end..])
    count += 1
  }

  Run { start, end, position: position_after(@lines[..start], depth), count }
}

fn Outline.fresh(edit self) -> Text {
  @serial += 1
  "n{@serial}"
}

// Returns the position that a line of this depth would have, if it came after these lines.
fn position_after(lines: [Line], depth: Int) -> Position {
  var position = List<Int>()
  for level in lines.map(line => line.depth) + [depth] {
    position.truncate(level + 1)
    if position.size == level { position.push(0) } else { position[level] += 1 }
  }

  position
}

fn subtree_size(lines: [Line]) -> Int {
  1 + (lines[1..].find_where(line => line.depth <= lines[0].depth) else (lines.size - 1))
}

fn nest(lines: [Line]) -> List<Item> {
  first = lines.first() else return []
  size = subtree_size(lines)
  [Item { id: first.id, value: first.value, children: nest(lines[1..size]) }] + nest(lines[size..])
}
