// Reads a step of a solution, which is in the report's words. A card's name can have any words in
// it, even "at" or "enemy", so every way of dividing the step is tried.
import ./parse { Mistake }
import ./puzzle { Action, Puzzle, Target, Verb }
import ./rules { Rules }

// One way to divide a step, before its names are looked up.
data Phrase { verb: Verb, source: Str, target: Str? = none }

// A spell is given as its first copy, since the hand decides which one is played.
pub fn read_step(puzzle: Puzzle, line: Str) -> Action {
  step = bare_step(puzzle, line)
  phrases = phrases_of(step)
  if phrases.is_empty() {
    examples = "'play A at B', 'use the power of A' or 'attack the foe with A'"
    fail Mistake { message: "expected a step such as {examples}, not '{step}'" }
  }

  var readings = phrases.flat_map(phrase => readings_of(puzzle, phrase))
  if readings.is_empty() { fail Mistake { message: complaint(puzzle, phrases) } }
  if readings.size > 1 {
    rules = Rules.new(puzzle, max_triggers: 0)
    possible = rules.actions(rules.moves())
    readings.retain(action => possible.has(action))
  }

  [action] = readings else fail Mistake { message: "'{step}' is ambiguous, so rename a card" }
  action
}

// Leaves out the step's number, its mana and life, and any comment.
fn bare_step(puzzle: Puzzle, line: Str) -> Text {
  var step = without_comment(puzzle, line)
  if step.cut('.') is (number, some(rest)) and is_number(number) { step = rest.trim() }

  words = step.words().list()
  if words.last_items(4) is ["mana", mana, "life", life]
      and mana.strip_suffix(",") is some(amount)
      and is_number(amount)
      and is_number(life) {
    return words[..words.size - 4].join(" ")
  }

  step
}

fn without_comment(puzzle: Puzzle, line: Str) -> Text {
  parts = line.split('#').list()
  var kept = parts[0].words().list().join(" ")
  for part in parts[1..] {
    words = part.words().list()
    is_numbered = words.first() is some(first) and is_number(first) and part.starts_with(first)
    if not is_numbered or not ends_with_a_name(puzzle, kept) { break }
    kept += " #{words.join(" ")}"
  }

  kept
}

// No name has a comma, so a step that does has reached its mana and life.
fn ends_with_a_name(puzzle: Puzzle, text: Str) -> Bool {
  not text.has(',') and puzzle.cards.any(card => text.ends_with(" {card.name}"))
}

fn is_number(word: Str) -> Bool {
  not word.is_empty() and word.bytes.all(byte => byte.is_digit())
}

fn phrases_of(step: Str) -> List<Phrase> {
  if step.strip_prefix("play ") is some(rest) { return aimed_phrases(:play, rest) }
  if step.strip_prefix("use the power of ") is some(rest) { return aimed_phrases(:power, rest) }
  rest = step.strip_prefix("attack ") else return []
  divisions(rest, " with ").map(((target, source)) => Phrase { verb: :attack, source, target })
}

fn aimed_phrases(verb: Verb, text: Str) -> List<Phrase> {
  divisions(text, " at ").map(((source, target)) => Phrase { verb, source, target })
    + [Phrase { verb, source: text }]
}

// Returns the text before and after each place where the joiner is. Those may overlap.
fn divisions(text: Str, joiner: Str) -> List<(Str, Str)> {
  var found = List<(Str, Str)>()
  for at in 0..text.size {
    if text.bytes[at..].starts_with(joiner) { found.push((text[..at], text[at + joiner.size..])) }
  }

  found
}

fn readings_of(puzzle: Puzzle, phrase: Phrase) -> List<Action> {
  targets = targets_called(puzzle, phrase.target)
  pieces_called(puzzle, phrase.source).flat_map(source => {
    targets.map(target => Action { verb: phrase.verb, source, target })
  })
}

fn targets_called(puzzle: Puzzle, name: Str?) -> List<Target> {
  words = name else return [:nothing]
  units = pieces_called(puzzle, words).map(piece => Target.unit(piece))
  if words == "the foe" { units + [Target.foe] } else { units }
}

// There can be two, if the name of one of the player's cards begins with "enemy".
fn pieces_called(puzzle: Puzzle, name: Str) -> List<Size> {
  (title, number) = name.cut_text(" #")
  var found = List<Size>()
  for piece in 0..puzzle.pieces.size {
    if puzzle.title_of(piece) != title { continue }
    copies = puzzle.copies_of(piece)
    is_unit = puzzle.card_of(piece).is_unit
    is_meant = match number {
      some(digits) => digits.to_int() == copies.count(other => other <= piece)
      none => copies.size == 1 or not is_unit
    }

    if is_meant {
      found.push_unique(if is_unit { piece } else { copies[0] })
    }
  }

  found
}

// Says which name is wrong, in the phrase that comes nearest to being read.
fn complaint(puzzle: Puzzle, phrases: [Phrase]) -> Text {
  phrase =
    phrases.first_where(each => has_title(puzzle, each.source.cut_text(" #").0)) else phrases[0]
  has_source = not pieces_called(puzzle, phrase.source).is_empty()
  name = if has_source and phrase.target is some(target) { target } else { phrase.source }
  title = name.cut_text(" #").0
  if has_title(puzzle, name) {
    "say which copy of {name} it is, as in '{name} #1'"
  } else if not has_title(puzzle, title) and has_title(puzzle, "enemy {title}") {
    "you have no {name}, and the enemy's is written 'enemy {name}'"
  } else {
    "the puzzle has no {name}"
  }
}

fn has_title(puzzle: Puzzle, title: Str) -> Bool {
  any piece in 0..puzzle.pieces.size { puzzle.title_of(piece) == title }
}
