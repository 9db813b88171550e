// One core's share of the way back up from a sweep's step, once sweeps go on past wins.
//
// On the way down, a sweep puts every earlier move to sleep, though the survey would do so only for
// those that led to dead tables. That reaches the same tables by the same lines. But a sleeping
// move may then be the way to a win, so a review looks at all of a table's moves to find its
// distance. And some moves were counted as skipped that the survey would have made, so it counts
// those.
import ./atlas { Ledger }
import ./batch { Line }
import ./distances { Distance, Distances, Probe, dead }
import ./entry { is_won }
import ./memo { Memo }
import ./menu { Menu }
import ./move_set { MoveSet, Pick }

// Moves that one table skipped, somewhere below a line's move `pick`. Each was put to sleep at the
// last table above it where it was an earlier move, and rightly so if it led to a dead table there.
pub data Doubt<m> { line: u32 = 0, pick: Pick = 0, moves: MoveSet<m> = MoveSet {} }

// What the review has found out about one line's table.
data Outlook<m> {
  legal: MoveSet<m> = MoveSet {},
  // The moves that the doubts about its longer lines name.
  doubted: MoveSet<m> = MoveSet {},
  // The moves that win, or lead to a table that's alive.
  hopeful: MoveSet<m> = MoveSet {},
  distance: Distance = dead,
}

// A move from one of the lines.
data Choice { line: u32 = 0, pick: Pick = 0 }

pub type Review<n, m> {
  pub readonly alive: List<Probe<n>> = [],
  // How many skipped moves shouldn't have been asleep.
  pub readonly woken: Int = 0,
  // The latest move that was seen to win.
  finisher: Pick? = none,
  doubts: List<Doubt<m>> = [],
  doubt_count: Size = 0,
  outlooks: List<Outlook<m>> = [],
  choices: List<Choice> = [],
  // The choices that win, or whose tables may be alive. Each is tagged with its place in `choices`.
  prospects: List<Probe<n>> = [],
}

pub fn Review.new<n, m>() -> Review<n, m> { Review {} }

// Returns the doubts for the parents of its lines.
pub fn Review.passed_up<n, m>(self) -> [Doubt<m>] { @doubts[..@doubt_count] }

// Reviews some lines, which start at `first`. The last may be unfinished, if it's past `finished`,
// and then it only answers doubts.
pub fn Review.run<n, m>(
  edit self,
  edit memo: Memo<n>,
  menu: Menu<m>,
  ledger: Ledger<n>,
  lines: [Line<n, m>],
  first: Size,
  finished: Size,
  doubts: [Doubt<m>],
) {
  @note_doubts(menu, lines, first, doubts)
  choice_count = @list_moves(edit memo, menu, lines)
  @prospects.grow_to(choice_count, Probe {})
  var done = 0, prospect_count = 0
  loop {
    (done, prospect_count) = find_prospects(
      memo,
      ledger,
      lines,
      @choices[..choice_count],
      done,
      edit @prospects,
      prospect_count,
    )
    if done == choice_count { break }
    memo.study(lines[@choices[done].line].now, @choices[done].pick)
  }

  @follow_prospects(ledger.distances, prospect_count)
  @doubts.grow_to(doubts.size + lines.size, Doubt {})
  @answer(menu, lines, first, doubts)
  @conclude(lines.first_items(max(finished - first, 0)))
}

fn Review.note_doubts<n, m>(
  edit self,
  menu: Menu<m>,
  lines: [Line<n, m>],
  first: Size,
  doubts: [Doubt<m>],
) {
  @outlooks.grow_to(lines.size, Outlook {})
  for i, line in lines {
    @outlooks[i] = Outlook {
      legal: if line.wait > 0 { MoveSet<m> {} } else { menu.legal(line.now) },
    }
  }

  for doubt in doubts {
    i = doubt.line - first
    if 0 <= i < lines.size {
      @outlooks[i].doubted = @outlooks[i].doubted.either(doubt.moves)
    }
  }
}

// No table is nearer than one move from a win. So if the finisher wins here too, as a shortcut will
// on nearly every table, only the moves that are in doubt and could spoil it are listed.
fn Review.list_moves<n, m>(
  edit self,
  edit memo: Memo<n>,
  menu: Menu<m>,
  lines: [Line<n, m>],
) -> Size {
  var count = 0
  for i, line in lines {
    if @choices.size - count < 64 * m { @choices.grow_by(@choices.size + 64 * m, Choice {}) }
    var moves = @outlooks[i].legal
    if @finisher is some(pick) and moves.has(pick) and is_won(memo.after(line.now, pick)) {
      @outlooks[i].distance = 1
      @outlooks[i].hopeful = moves.both(menu.harmless_to(pick))
      moves = moves.both(@outlooks[i].doubted).without(@outlooks[i].hopeful)
    }

    moves.each(pick => {
      @choices[count] = Choice { line: u32(i), pick }
      count += 1
    })
  }

  count
}

// Goes from `first` up to a choice that the memo doesn't know. Returns where it stopped, and how
// many prospects there are by then.
fn find_prospects<n, m>(
  memo: Memo<n>,
  ledger: Ledger<n>,
  lines: [Line<n, m>],
  choices: [Choice],
  first: Size,
  edit prospects: [Probe<n>],
  count_before: Size,
) -> (Size, Size) {
  var count = count_before
  for i in first..choices.size {
    result = memo.recall(lines[choices[i].line].now, choices[i].pick) else return (i, count)
    prospects[count] = Probe { now: result.now, tag: u32(i) }
    count += Int(ledger.may_be_alive(ledger.hash(result.now)) | is_won(result.now))
  }

  (choices.size, count)
}

fn Review.follow_prospects<n, m>(edit self, distances: Distances<n>, count: Size) {
  distances.look_up(edit @prospects[..count])
  for prospect in @prospects[..count] {
    distance = if is_won(prospect.now) { 0 } else { prospect.distance }
    choice = @choices[prospect.tag]
    if distance == 0 { @finisher = choice.pick }
    edit outlook = @outlooks[choice.line]
    outlook.hopeful.add_if(choice.pick, distance != dead)
    outlook.distance = min(outlook.distance, distance.saturating_add(1))
  }
}

// Settles the doubts about moves that fell asleep at its lines, and passes up the others.
fn Review.answer<n, m>(
  edit self,
  menu: Menu<m>,
  lines: [Line<n, m>],
  first: Size,
  doubts: [Doubt<m>],
) {
  var count = 0, woken = 0
  for doubt in doubts {
    i = doubt.line - first
    if i < 0 or i >= lines.size { continue }
    here = doubt.moves.both(menu.earlier(doubt.pick)).both(@outlooks[i].legal)
    woken += here.both(@outlooks[i].hopeful).size()
    moves = doubt.moves.without(here)
    @doubts[count] = Doubt { line: lines[i].parent, pick: lines[i].pick, moves }
    count += Int(not moves.is_empty())
  }

  (@doubt_count, @woken) = (count, woken)
}

fn Review.conclude<n, m>(edit self, lines: [Line<n, m>]) {
  @alive.clear()
  var count = @doubt_count
  for i, line in lines {
    moves = line.asleep.both(@outlooks[i].legal)
    @doubts[count] = Doubt { line: line.parent, pick: line.pick, moves }
    count += Int(not moves.is_empty())
    if @outlooks[i].distance != dead {
      @alive.push(Probe { now: line.now, distance: @outlooks[i].distance })
    }
  }

  @doubt_count = count
}
