type Board = u32 where it < 1 << 15
type Write = hand(Pieces) | board(Board) | mana(Stat) | life(Life) | body(Unit, Body)

fn LoggedTable.write(edit self, write: Write) {
  match write {
    :hand(pieces) => @set_hand(pieces)
    :board(pieces) => @set_board(pieces)
    :mana(amount) => @set_mana(amount)
    :life(amount) => @set_life(amount)
    :body(unit, body) => @set_body(unit, body)
  }
}

test "each field holds what was last written to it" (writes: List<Write>) {
  var logged = LoggedTable.new(Table {})
  var hand: Pieces = 0, board: Pieces = 0, mana = 0, life = 0, bodies = [no_body; 15]
  for write in writes {
    logged.write(write)
    match write {
      :hand(pieces) => hand = pieces
      :board(pieces) => board = pieces
      :mana(amount) => mana = amount
      :life(amount) => life = amount
      :body(unit, body) => bodies[unit] = body
    }

    now = logged.now
    expect (now.hand(), now.board(), now.mana(), now.life()) == (hand, board, mana, life)
    for unit in 0..15 { expect now.body(unit) == bodies[unit] }
  }
}

test "undoing goes back through every mark" (start: Table, batches: List<List<Write>>) {
  var logged = LoggedTable.new(start), marks = List<(Size, Table)>()
  for batch in batches {
    marks.push((logged.mark(), logged.now))
    for write in batch { logged.write(write) }
  }

  for (mark, then) in reverse marks {
    logged.undo_to(mark)
    expect logged.now == then and logged.mark() == mark
  }
}

test "a set of pieces is visited in order" {
  var seen = List<Int>()
  each_piece(set_of([31, 0, 7]), piece => seen.push(piece))
  expect seen == [0, 7, 31]
}
