// Proves that what comes back to an earlier snapshot never ends.
part of forever

proof fn goes_around(trial: Trial, start: Snapshot?, first: Int, again: Int, count: Int) {
  require 0 <= first < again, 0 <= count
  require repeated(trial, start, again) is not none
  require repeated(trial, start, again) == repeated(trial, start, first)
  claim repeated(trial, start, count) is not none
  decreases count

  if count <= again {
    has_not_ended(trial, start, count, again)
  } else {
    goes_around(trial, start, first, again, count - again + first)
    stays_in_step(trial, start, first, again, count - again)
  }
}

proof fn has_not_ended(trial: Trial, start: Snapshot?, earlier: Int, later: Int) {
  require 0 <= earlier <= later, repeated(trial, start, later) is not none
  claim repeated(trial, start, earlier) is not none
}

proof fn stays_in_step(trial: Trial, start: Snapshot?, first: Int, again: Int, more: Int) {
  require 0 <= first, 0 <= again, 0 <= more, repeated(trial, start, first + more) is not none
  require repeated(trial, start, again) == repeated(trial, start, first)
  claim repeated(trial, start, again + more) == repeated(trial, start, first + more)

  if more > 0 { stays_in_step(trial, start, first, again, more - 1) }
}
