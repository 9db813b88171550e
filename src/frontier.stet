// The nodes that a search for a win has yet to open, in the order that it will.
import ./distances { Spot }
import ./move_set { MoveSet, Pick }
import ./tallies { TallyId }
import ./trail { Node }

// A node that's waiting its turn.
pub data Lead<m> { node: Node, tally: TallyId, spot: Spot, asleep: MoveSet<m> }

// A move from one of some leads, and the table that it comes to. If it wins, its distance is 0 and
// its spot means nothing.
pub data Arrival { lead: u32, pick: Pick, distance: u32, spot: Spot }

// The least that a win through a lead could take, and the length of the line to it.
pub data Grade { bound: u32, length: u32 }

// Going deeper first on a tie reaches a win without opening all the lines that are as good.
pub fn is_better(a: Grade, b: Grade) -> Bool { (a.bound, b.length) < (b.bound, a.length) }

// Some leads of one grade, oldest first.
pub data Bundle<m> {
  leads: List<Lead<m>> = [],
  // The moves from them that are still to be followed, once those have been made.
  arrivals: List<Arrival>? = none,
  followed: Size = 0,
}

pub type Frontier<m> {
  bundle_size: Size,
  grades: Heap<Grade> = Heap(),
  bundles: Map<Grade, Deque<Bundle<m>>> = Map(),
}

pub fn Frontier.new<m>(bundle_size: Size) -> Frontier<m> { Frontier { bundle_size } }

// A search with many tallies takes 5% longer if this is a call.
pub inline fn Frontier.push<m>(edit self, grade: Grade, lead: Lead<m>) {
  edit row = @row(grade)
  if edit row.last() is some(last) and last.arrivals is none and last.leads.size < @bundle_size {
    last.leads.push(lead)
  } else {
    row.push_back(Bundle { leads: [lead] })
  }
}

// Takes out the oldest leads of the best grade.
pub fn Frontier.pop<m>(edit self) -> (Grade, Bundle<m>)? {
  grade = copy try @grades.peek()
  bundle = @bundles[grade].pop_front() else panic("a grade is dropped with its last bundle")
  if @bundles[grade].is_empty() {
    @grades.pop(is_better)
    @bundles.swap_remove(grade)
  }

  (grade, bundle)
}

// Returns a bundle that has had to give way to a better one.
pub fn Frontier.put_back<m>(edit self, grade: Grade, take bundle: Bundle<m>) {
  @row(grade).push_front(bundle)
}

inline fn Frontier.row<m>(edit self, grade: Grade) -> edit Deque<Bundle<m>> {
  edit row = @bundles.get_or_insert_by(grade, () => Deque())
  if row.is_empty() { @grades.push(grade, is_better) }
  row
}
