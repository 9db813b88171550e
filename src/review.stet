// One core's share of the way back up from a sweep's step, once sweeps go on past wins.
//
// On the way down, a sweep puts every earlier move to sleep, though the survey would do so only for
// those that led to dead tables. That reaches the same tables by the same lines. But a sleeping
// move may then be the way to a win, so a review looks at all of a table's moves to find its
// distance. And some moves were counted as skipped that the survey would have made, so it counts
// those.
import ./atlas { Ledger }
import ./batch { Line }
import ./distances { Distance, Distances, Probe, dead }
import ./entry { is_won }
import ./memo { Memo }
import ./menu { Menu }
import ./move_set { MoveSet, Pick }

// Moves that one table skipped, somewhere below a line's move `pick`. Each was put to sleep at the
// last table above it where it was an earlier move, and rightly so if it led to a dead table there.
pub data Doubt<m> { line: u32 = 0, pick: Pick = 0, moves: MoveSet<m> = MoveSet {} }

data Verdict<m> {
  legal: MoveSet<m> = MoveSet {},
  // The moves that the doubts about its longer lines name.
  doubted: MoveSet<m> = MoveSet {},
  // The moves that win, or lead to a table that's alive.
  hopeful: MoveSet<m> = MoveSet {},
  distance: Distance = dead,
}

data Link { line: u32 = 0, pick: Pick = 0 }

pub type Review<n, m> {
  pub readonly alive: List<Probe<n>> = [],
  // How many skipped moves shouldn't have been asleep.
  pub readonly woken: Int = 0,
  // The latest move that was seen to win.
  finisher: Pick? = none,
  doubts: List<Doubt<m>> = [],
  doubt_count: Size = 0,
  verdicts: List<Verdict<m>> = [],
  links: List<Link> = [],
  // The moves whose tables may be alive.
  leads: List<Probe<n>> = [],
}

pub fn Review.new<n, m>() -> Review<n, m> { Review {} }

// Returns the doubts for the parents of its lines.
pub fn Review.passed_up<n, m>(self) -> [Doubt<m>] { @doubts[..@doubt_count] }

// Reviews some lines, which start at `first`. The last may be unfinished, if it's past `finished`,
// and then it only answers doubts.
pub fn Review.run<n, m>(
  edit self,
  edit memo: Memo<n>,
  menu: Menu<m>,
  ledger: Ledger<n>,
  lines: [Line<n, m>],
  first: Size,
  finished: Size,
  doubts: [Doubt<m>],
) {
  @note_doubts(menu, lines, first, doubts)
  link_count = @list_moves(edit memo, menu, lines)
  @leads.grow_to(link_count, Probe {})
  var done = 0, lead_count = 0
  loop {
    (done, lead_count) =
      find_leads(memo, ledger, lines, @links[..link_count], done, edit @leads, lead_count)
    if done == link_count { break }
    memo.study(lines[@links[done].line].now, @links[done].pick)
  }

  @follow_leads(ledger.distances, lead_count)
  @doubts.grow_to(doubts.size + lines.size, Doubt {})
  @answer(menu, lines, first, doubts)
  @conclude(lines.first_items(max(finished - first, 0)))
}

fn Review.note_doubts<n, m>(
  edit self,
  menu: Menu<m>,
  lines: [Line<n, m>],
  first: Size,
  doubts: [Doubt<m>],
) {
  @verdicts.grow_to(lines.size, Verdict {})
  for i, line in lines {
    @verdicts[i] = Verdict {
      legal: if line.wait > 0 { MoveSet<m> {} } else { menu.legal(line.now) },
    }
  }

  for doubt in doubts {
    i = doubt.line - first
    if 0 <= i < lines.size {
      @verdicts[i].doubted = @verdicts[i].doubted.either(doubt.moves)
    }
  }
}

// No table is nearer than one move from a win. So if the finisher wins here too, as a shortcut will
// on nearly every table, only the moves that are in doubt and could spoil it are listed.
fn Review.list_moves<n, m>(
  edit self,
  edit memo: Memo<n>,
  menu: Menu<m>,
  lines: [Line<n, m>],
) -> Size {
  var count = 0
  for i, line in lines {
    if @links.size - count < 64 * m { @links.grow_by(@links.size + 64 * m, Link {}) }
    var moves = @verdicts[i].legal
    if @finisher is some(pick) and moves.has(pick) and is_won(memo.after(line.now, pick)) {
      @verdicts[i].distance = 1
      @verdicts[i].hopeful = moves.both(menu.harmless_to(pick))
      moves = moves.both(@verdicts[i].doubted).without(@verdicts[i].hopeful)
    }

    moves.each(pick => {
      @links[count] = Link { line: u32(i), pick }
      count += 1
    })
  }

  count
}

// Goes from `first` up to a link that the memo doesn't know. Returns where it stopped, and how many
// leads there are by then.
fn find_leads<n, m>(
  memo: Memo<n>,
  ledger: Ledger<n>,
  lines: [Line<n, m>],
  links: [Link],
  first: Size,
  edit leads: [Probe<n>],
  count_before: Size,
) -> (Size, Size) {
  var count = count_before
  for i in first..links.size {
    result = memo.recall(lines[links[i].line].now, links[i].pick) else return (i, count)
    leads[count] = Probe { now: result.now, link: u32(i) }
    count += Int(ledger.may_be_alive(ledger.hash(result.now)) | is_won(result.now))
  }

  (links.size, count)
}

fn Review.follow_leads<n, m>(edit self, distances: Distances<n>, count: Size) {
  distances.look_up(edit @leads[..count])
  for lead in @leads[..count] {
    distance = if is_won(lead.now) { 0 } else { lead.distance }
    link = @links[lead.link]
    if distance == 0 { @finisher = link.pick }
    edit verdict = @verdicts[link.line]
    verdict.hopeful.add_if(link.pick, distance != dead)
    verdict.distance = min(verdict.distance, distance.saturating_add(1))
  }
}

// Settles the doubts about moves that fell asleep at its lines, and passes up the others.
fn Review.answer<n, m>(
  edit self,
  menu: Menu<m>,
  lines: [Line<n, m>],
  first: Size,
  doubts: [Doubt<m>],
) {
  var count = 0, woken = 0
  for doubt in doubts {
    i = doubt.line - first
    if i < 0 or i >= lines.size { continue }
    here = doubt.moves.both(menu.earlier(doubt.pick)).both(@verdicts[i].legal)
    woken += here.both(@verdicts[i].hopeful).size()
    moves = doubt.moves.without(here)
    @doubts[count] = Doubt { line: lines[i].parent, pick: lines[i].pick, moves }
    count += Int(not moves.is_empty())
  }

  (@doubt_count, @woken) = (count, woken)
}

fn Review.conclude<n, m>(edit self, lines: [Line<n, m>]) {
  @alive.clear()
  var count = @doubt_count
  for i, line in lines {
    moves = line.asleep.both(@verdicts[i].legal)
    @doubts[count] = Doubt { line: line.parent, pick: line.pick, moves }
    count += Int(not moves.is_empty())
    if @verdicts[i].distance != dead {
      @alive.push(Probe { now: line.now, distance: @verdicts[i].distance })
    }
  }

  @doubt_count = count
}
