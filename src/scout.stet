// One core's share of a search for a win. It makes the moves from some leads, and keeps those that
// may get the search any further.
import ./distances { Distances, Probe, Spot, dead }
import ./entry { is_won }
import ./frontier { Arrival, Lead }
import ./memo { Memo }
import ./menu { Menu }
import ./move_set { Pick }
import ./tallies { Tallies, TallyId }
import ./words { Words }

// The moves of this many leads are looked up together.
const part_size = 16

// The shortest line that's known to each table, for each tally.
pub type Lengths {
  // Most tables are reached with one tally. It's here for each spot, with its length plus one.
  firsts: List<List<First>>,
  others: Map<(u8, u32, TallyId), u32> = Map(),
}

data First { tally: u16 = 0, length: u16 = 0 }

pub fn Lengths.new(entry_counts: [Size]) -> Lengths {
  Lengths { firsts: entry_counts.map(count => List.filled(count, First {})) }
}

pub inline fn Lengths.prefetch(self, spot: Spot) { @firsts[spot.shard].prefetch(spot.entry) }

// Says whether a line is known that's shorter than `length`.
pub inline fn Lengths.is_under(self, spot: Spot, tally: TallyId, length: u32) -> Bool {
  first = @firsts[spot.shard][spot.entry]
  if first.length != 0 and first.tally == tally { return first.length <= length }
  not @others.is_empty()
    and @others.get((spot.shard, spot.entry, tally)) is some(best)
    and best < length
}

// The line has to be the shortest yet.
pub inline fn Lengths.put(edit self, spot: Spot, tally: TallyId, length: u32) {
  edit first = @firsts[spot.shard][spot.entry]
  if (first.length == 0 or first.tally == tally) and max(tally, length + 1) <= u16.max_value() {
    first = First { tally: u16(tally), length: u16(length + 1) }
  } else {
    @others[(spot.shard, spot.entry, tally)] = length
  }
}

// What the scouts may read of a search.
pub data View<n, m> {
  menu: read Menu<m>,
  distances: read Distances<n>,
  tallies: read Tallies,
  lengths: read Lengths,
}

// A move from one of the leads, and the tally after it if that's known yet.
data Link { lead: u32, pick: Pick, tally: TallyId? }

pub type Scout<n> {
  pub readonly memo: Memo<n>,
  pub readonly arrivals: List<Arrival> = [],
  links: List<Link> = [],
  probes: List<Probe<n>> = [],
}

pub fn Scout.new<n>(take memo: Memo<n>) -> Scout<n> { Scout { memo } }

// Finds the arrivals from some leads, which start at `first` and whose lines have this length.
pub fn Scout.run<n, m>(edit self, view: View<n, m>, leads: [Lead<m>], first: Size, length: u32) {
  @arrivals.clear()
  for start in 0..leads.size by part_size {
    part = leads[start..].first_items(part_size)
    for lead in leads[start + part.size..].first_items(part_size) {
      view.distances.prefetch(lead.spot)
      view.lengths.prefetch(lead.spot)
    }

    @links.clear()
    @probes.clear()
    for i, lead in part {
      is_outdone = view.lengths.is_under(lead.spot, lead.tally, length)
      if not is_outdone { @make_moves(view, lead, u32(first + start + i)) }
    }

    view.distances.look_up(edit @probes)
    for probe in @probes { view.lengths.prefetch(probe.spot) }
    for i, probe in @probes {
      link = @links[i]
      distance = if is_won(probe.now) { 0 } else { probe.distance }
      if distance == dead { continue }
      if distance > 0
          and link.tally is some(tally)
          and view.lengths.is_under(probe.spot, tally, length + 2) {
        continue
      }

      @arrivals.push(Arrival { lead: link.lead, pick: link.pick, distance, spot: probe.spot })
    }
  }
}

inline fn Scout.make_moves<n, m>(edit self, view: View<n, m>, lead: Lead<m>, index: u32) {
  now = view.distances.table_at(lead.spot)
  view.menu.legal(now).without(lead.asleep).each(pick => {
    tally = match view.tallies.recall(lead.tally, view.menu.moves[pick]) {
      some(none) => return
      some(after) => after
      none => none
    }

    var next = @memo.after(now, pick)
    if next.is_same(now) {
      match @memo.outcome(now, pick) {
        :done => {}
        :won => next = Words {}
        :endless(_) | :stopped => return
      }
    }

    @links.push(Link { lead: index, pick, tally })
    @probes.push(Probe { now: next })
  })
}
