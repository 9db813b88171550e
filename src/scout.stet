// One core's share of a search for a win. It makes the moves from some leads, and keeps those that
// may get the search any further.
import ./distances { Distances, Probe, Spot, dead }
import ./frontier { Arrival, Lead }
import ./memo { Memo }
import ./menu { Menu }
import ./move_set { Pick }
import ./tallies { Tallies, TallyId }
import ./words { Words }

// The moves of this many leads are looked up together.
const part_size = 16

// The shortest line that's known to each table, for each tally.
pub type Lengths {
  // Most tables are reached with one tally. It's here for each spot, with its length plus one.
  firsts: List<List<First>>,
  others: Map<(u8, u32, TallyId), u32> = Map(),
}

data First { tally: u16 = 0, length: u16 = 0 }

pub fn Lengths.new(entry_counts: [Size]) -> Lengths {
  Lengths { firsts: entry_counts.map(count => List.filled(count, First {})) }
}

pub inline fn Lengths.prefetch(self, spot: Spot) { @firsts[spot.shard].prefetch(spot.entry) }

// Says whether a line is known that's shorter than `length`.
pub inline fn Lengths.is_under(self, spot: Spot, tally: TallyId, length: u32) -> Bool {
  first = @firsts[spot.shard][spot.entry]
  if first.length != 0 and first.tally == tally { return first.length <= length }
  not @others.is_empty()
    and @others.get((spot.shard, spot.entry, tally)) is some(best)
    and best < length
}

// The line has to be the shortest yet.
pub inline fn Lengths.put(edit self, spot: Spot, tally: TallyId, length: u32) {
  edit first = @firsts[spot.shard][spot.entry]
  if (first.length == 0 or first.tally == tally) and max(tally, length + 1) <= u16.max_value() {
    first = First { tally: u16(tally), length: u16(length + 1) }
  } else {
    @others[(spot.shard, spot.entry, tally)] = length
  }
}

// What the scouts may read of a search.
pub data View<n, m> {
  menu: read Menu<m>,
  distances: read Distances<n>,
  tallies: read Tallies,
  lengths: read Lengths,
}

// A move from one of the leads, and the tally after it if that's known yet. A win leads to no
// table, so only the other moves have a probe, in the same order.
data Attempt { lead: u32, pick: Pick, is_win: Bool, tally: TallyId? }

pub type Scout<n> {
  pub readonly memo: Memo<n>,
  pub readonly arrivals: List<Arrival> = [],
  attempts: List<Attempt> = [],
  probes: List<Probe<n>> = [],
}

pub fn Scout.new<n>(take memo: Memo<n>) -> Scout<n> { Scout { memo } }

// Finds the arrivals from some leads, which start at `first` and whose lines have this length.
pub fn Scout.run<n, m>(edit self, view: View<n, m>, leads: [Lead<m>], first: Size, length: u32) {
  @arrivals.clear()
  for start in 0..leads.size by part_size {
    part = leads[start..].first_items(part_size)
    for lead in leads[start + part.size..].first_items(part_size) {
      view.distances.prefetch(lead.spot)
      view.lengths.prefetch(lead.spot)
    }

    @attempts.clear()
    @probes.clear()
    for i, lead in part {
      is_outdone = view.lengths.is_under(lead.spot, lead.tally, length)
      if not is_outdone { @make_moves(view, lead, u32(first + start + i)) }
    }

    view.distances.look_up(edit @probes)
    for probe in @probes { view.lengths.prefetch(probe.spot) }
    @keep_arrivals(view.lengths, length + 1)
  }
}

inline fn Scout.make_moves<n, m>(edit self, view: View<n, m>, lead: Lead<m>, index: u32) {
  now = view.distances.table_at(lead.spot)
  view.menu.legal(now).without(lead.asleep).each(pick => {
    tally: TallyId? = match view.tallies.recall(lead.tally, view.menu.moves[pick]) {
      :tally(after) => after
      :unknown => none
      :padded => return
    }

    landing = @memo.landing(now, pick)
    match landing {
      :moved(next) => @probes.push(Probe { now: next })
      :stayed => @probes.push(Probe { now })
      :won => {}
      :unfinished(_) => return
    }

    @attempts.push(Attempt { lead: index, pick, is_win: landing is :won, tally })
  })
}

// Keeps the attempts that win, or that may be the shortest way yet to a table that's alive. Their
// lines have this length.
inline fn Scout.keep_arrivals<n>(edit self, lengths: Lengths, length: u32) {
  var probed = 0
  for attempt in @attempts {
    (lead, pick) = (attempt.lead, attempt.pick)
    if attempt.is_win {
      @arrivals.push(Arrival { lead, pick, distance: 0, spot: Spot {} })
      continue
    }

    probe = @probes[probed]
    probed += 1
    if probe.distance == dead { continue }
    if attempt.tally is some(tally) and lengths.is_under(probe.spot, tally, length + 1) { continue }
    @arrivals.push(Arrival { lead, pick, distance: probe.distance, spot: probe.spot })
  }
}
