// Finds the shortest win that includes none of the known ones, by an A* search whose states are a
// table and a tally.
//
// After a shortcut that can be millions of tables, so scouts make the moves from thousands of them
// at once, on all cores. The search then follows those in the order that it would have made them.
import ./atlas { Ledger, narrow_set, wide_set, widest_set }
import ./distances { Distances, Probe }
import ./footprint { Independence }
import ./frontier { Arrival, Bundle, Frontier, Grade, Lead, is_better }
import ./memo { Memo }
import ./menu { Menu }
import ./move_set { MoveSet }
import ./rules { Move, Rules }
import ./scout { Lengths, Scout, View }
import ./survey { MaxStates, Survey }
import ./tallies { Tallies, no_deeds }
import ./trail { Trail, root }
import ./words { Words }

const scout_count = 4

// How many arrivals ahead their lengths are loaded.
const lookahead = 16

pub type Round = found(List<Move>) | exhausted | stopped

// It never changes what's found.
pub data Stride {
  // The most leads that are opened at once.
  most: Size = 8192,
  // At least this many are shared among the cores.
  shared: Size = 512,
}

// A hunt in the size that the survey chose, or none if no table is alive.
pub type Hunter =
  | idle
  | narrow(Hunt<0, narrow_set>)
  | wide(Hunt<2, wide_set>)
  | widest(Hunt<2, widest_set>)

// It drops the survey's dead tables, which leaves room for the search.
pub fn Hunter.new(
  rules: Rules,
  independence: Independence,
  take surveyed: Survey,
  stride: Stride = Stride {},
) -> Hunter {
  if surveyed.atlas.distance(surveyed.start_id) is none { return :idle }

  // A move can sleep only if making it sooner is sure to lead to a table that the survey has.
  may_skip = not surveyed.stops.states and surveyed.unfinished.is_empty()
  match surveyed.into_atlas() {
    :narrow(ledger) => :narrow(Hunt.new(rules, independence, ledger, may_skip, stride))
    :wide(ledger) => :wide(Hunt.new(rules, independence, ledger, may_skip, stride))
    :widest(ledger) => :widest(Hunt.new(rules, independence, ledger, may_skip, stride))
  }
}

pub fn Hunter.next_win(edit self, edit tallies: Tallies, max_states: MaxStates) -> Round {
  // It's stopped exactly when it needs another node and has no room for one.
  claim (result == :stopped) == any Trail.size(_) returned size { size >= max_states }

  match edit self {
    :idle => :exhausted
    :narrow(hunt) => hunt.next_win(edit tallies, max_states)
    :wide(hunt) => hunt.next_win(edit tallies, max_states)
    :widest(hunt) => hunt.next_win(edit tallies, max_states)
  }
}

pub type Hunt<n, m> {
  start: Words<n>,
  menu: Menu<m>,
  distances: Distances<n>,
  may_skip: Bool,
  stride: Stride,
  scouts: List<Scout<n>>,
}

fn Hunt.new<n, m>(
  rules: Rules,
  independence: Independence,
  take ledger: Ledger<n>,
  may_skip: Bool,
  stride: Stride,
) -> Hunt<n, m> {
  Hunt {
    start: Words<n>.of(rules.start),
    menu: Menu<m>.new(rules, independence),
    distances: ledger.into_distances(),
    may_skip,
    stride,
    scouts: [Scout<n>.new(Memo<n>.new(rules))],
  }
}

// What one round has reached, and what it has yet to open.
type Search<m> { trail: Trail, frontier: Frontier<m>, lengths: Lengths }

fn Hunt.next_win<n, m>(edit self, edit tallies: Tallies, max_states: MaxStates) -> Round {
  claim (result == :stopped) == any Trail.size(_) returned size { size >= max_states }

  var search = @begin()
  while search.frontier.pop() is some((grade, bundle)) {
    if @open(edit search, edit tallies, grade, bundle, max_states) is some(end) { return end }
  }

  :exhausted
}

// Returns a search whose one lead is the puzzle's start.
fn Hunt.begin<n, m>(self) -> Search<m> {
  var start = [Probe { now: @start }]
  @distances.look_up(edit start)
  var lengths = Lengths.new(@distances.entry_counts()), frontier = Frontier<m>.new(@stride.most)
  lengths.put(start[0].spot, no_deeds, 0)
  frontier.push(
    Grade { bound: 0, length: 0 },
    Lead { node: root, tally: no_deeds, spot: start[0].spot, asleep: MoveSet {} },
  )

  Search { trail: Trail.new(), frontier, lengths }
}

// Follows the moves from a bundle's leads, and returns the round's end if one of them is that. Once
// a lead has led to a better grade, that has to be opened next, so the other leads are put back.
fn Hunt.open<n, m>(
  edit self,
  edit search: Search<m>,
  edit tallies: Tallies,
  grade: Grade,
  take bundle: Bundle<m>,
  max_states: MaxStates,
) -> Round? {
  claim (result == :stopped) == any Trail.size(_) returned size { size >= max_states }

  Bundle { leads, arrivals: scouted, followed } = take bundle
  arrivals = scouted else @scout(tallies, search.lengths, leads, grade.length)
  var is_overtaken = false
  for at in followed..arrivals.size {
    arrival = arrivals[at]
    if is_overtaken and arrival.lead != arrivals[at - 1].lead {
      search.frontier.put_back(grade, Bundle { leads, arrivals, followed: at })
      break
    }

    if at + lookahead < arrivals.size { search.lengths.prefetch(arrivals[at + lookahead].spot) }
    lead = leads[arrival.lead]
    match @follow(edit search, edit tallies, lead, arrival, grade.length + 1, max_states) {
      :dropped => {}
      :queued(next) => is_overtaken = is_overtaken or is_better(next, grade)
      :ended(end) => return end
    }
  }

  none
}

// What came of one move from a lead.
type Followed = dropped | queued(Grade) | ended(Round)

// The move makes a line of this length. It's dropped if that line includes a known win, or if one
// that's as short has come to the same table with the same tally.
inline fn Hunt.follow<n, m>(
  self,
  edit search: Search<m>,
  edit tallies: Tallies,
  lead: Lead<m>,
  arrival: Arrival,
  length: u32,
  max_states: MaxStates,
) -> Followed {
  claim (result == :ended(:stopped)) == any Trail.size(_) returned size { size >= max_states }

  move = @menu.moves[arrival.pick]
  tally = tallies.after(lead.tally, move) else return :dropped
  if arrival.distance == 0 {
    return :ended(:found(search.trail.line_to(lead.node) + [move]))
  }

  if search.lengths.is_under(arrival.spot, tally, length + 1) { return :dropped }
  if search.trail.size() >= max_states { return :ended(:stopped) }

  search.lengths.put(arrival.spot, tally, length)
  node = search.trail.extend(lead.node, move)
  asleep = @asleep_after(lead, arrival)
  grade = Grade { bound: length + arrival.distance, length }
  search.frontier.push(grade, Lead { node, tally, spot: arrival.spot, asleep })
  :queued(grade)
}

// A move can sleep if making it first leads to a table that's opened sooner, since the table that
// both lead to is then already known. That's sure only if none is farther from a win than this one.
inline fn Hunt.asleep_after<n, m>(self, lead: Lead<m>, arrival: Arrival) -> MoveSet<m> {
  if not @may_skip or arrival.distance < @distances.greatest { return MoveSet {} }
  @menu.asleep_after(arrival.pick, lead.asleep, @menu.earlier(arrival.pick))
}

fn Hunt.scout<n, m>(
  edit self,
  tallies: Tallies,
  lengths: Lengths,
  leads: [Lead<m>],
  length: u32,
) -> List<Arrival> {
  view = View { menu: @menu, distances: @distances, tallies, lengths }
  if leads.size < @stride.shared {
    @scouts[0].run(view, leads, 0, length)
    return @scouts[0].arrivals
  }

  while @scouts.size < scout_count { @scouts.push(Scout<n>.new(copy @scouts[0].memo)) }
  @scouts.parallel_each((i, edit scout) => {
    (first, last) = (leads.size * i / scout_count, leads.size * (i + 1) / scout_count)
    scout.run(view, leads[first..last], first, length)
  })

  var arrivals = List<Arrival>()
  for scout in @scouts { arrivals.extend(scout.arrivals) }
  arrivals
}
