// Reads a puzzle file. README.md describes the format.
import ./puzzle {
  Ability, Action, Aim, Amount, Card, Effect, Event, Life, Placement, Puzzle, Side, Stat, Who, Zone,
}
import ./steps { read_step }

// A mistake in the file as a whole has no line.
pub data ParseError { line: Int?, message: Text }

// A mistake whose line isn't known yet.
pub data Mistake { message: Text }

table Place     | heading: Str    | side: Side | zone: Zone {
  board         | "board"         | :player    | :board
  hand          | "hand"          | :player    | :hand
  reserve       | "reserve"       | :player    | :away
  enemy_board   | "enemy board"   | :enemy     | :board
  enemy_reserve | "enemy reserve" | :enemy     | :away
}

// Every line that isn't blank is `head: body`, or else a step of the solution above it.
data Line {
  number: Int,
  head: Text,
  body: Text,
  // Its comment starts with a digit, as a copy's number does.
  is_cut_at_number: Bool,
  steps: List<StepLine> = [],
}

// It still has its comment, since only the cards' names tell that from a copy's number.
data StepLine { number: Int, text: Text }

fn Line.is_solution(self) -> Bool { @head == "solution" }

// Returns the body of a line that lists cards or effects. The rest of such a list would be lost
// after a copy's number.
fn Line.list(self) -> Str {
  if @is_cut_at_number {
    fail Mistake {
      message: "copies aren't numbered here, and a comment needs a space after its '#'",
    }
  }

  @body
}

type Draft {
  // The names of all the cards, and whether each is a unit, so that a line can name a later card.
  declared: List<(Text, Bool)>,
  mana: Stat? = none,
  life: Life? = none,
  cards: List<Card> = [],
  pieces: List<Placement> = [],
}

pub fn parse(text: Str) -> Puzzle {
  lines = split_lines(text)
  var draft = Draft { declared: lines.filter_map(line => declaration(line.head)) }
  for line in lines {
    if line.is_solution() { continue }
    draft.read_line(line) catch mistake {
      fail ParseError { line: line.number, message: mistake.message }
    }
  }

  var whole = draft.finish() catch mistake {
    fail ParseError { line: none, message: mistake.message }
  }

  for line in lines {
    if line.is_solution() { whole.solutions.push(read_solution(whole, line)) }
  }

  whole
}

fn read_solution(whole: Puzzle, line: Line) -> List<Action> {
  if not line.body.is_empty() or line.steps.is_empty() {
    fail ParseError { line: line.number, message: "a solution needs steps below it, one to a line" }
  }

  var actions = List<Action>()
  for step in line.steps {
    action = read_step(whole, step.text) catch mistake {
      fail ParseError { line: step.number, message: mistake.message }
    }

    actions.push(action)
  }

  actions
}

fn split_lines(text: Str) -> List<Line> {
  var lines = List<Line>()
  for index, raw in text.trim_prefix("\u{feff}").lines() {
    (kept, comment) = raw.cut('#')
    line = kept.words().list().join(" ")
    if line.is_empty() { continue }
    if not line.has(':') and edit lines.last() is some(above) and above.is_solution() {
      above.steps.push(StepLine { number: index + 1, text: raw })
      continue
    }

    (head, some(body)) = line.cut(':')
      else fail ParseError { line: index + 1, message: "expected a colon, as in 'mana: 5'" }

    is_cut_at_number = comment?.get(0) is some('0'..='9')
    lines.push(Line { number: index + 1, head: head.trim(), body: body.trim(), is_cut_at_number })
  }

  lines
}

fn declaration(head: Str) -> (Text, Bool)? {
  (kind, some(name)) = head.cut(' ') else return none
  if kind == "unit" or kind == "spell" { (name, kind == "unit") } else { none }
}

fn Draft.read_line(edit self, line: Line) {
  (head, body) = (line.head, line.body)
  if declaration(head) is some((name, is_unit)) { return @add_card(name, is_unit, body) }
  if Place.all.first_where(place => place.heading == head) is some(place) {
    return @add_pieces(place, line.list())
  }

  match head.words().list() {
    ["mana"] => {
      if @mana is not none { fail Mistake { message: "the mana is given twice" } }
      @mana = stat(body)
    }
    ["life"] => {
      if @life is not none { fail Mistake { message: "the life is given twice" } }
      @life = number(body, 1, puzzle.max_life)
    }
    ["play", ..] | ["power", ..] | ["when", ..] => @add_ability(head, line.list())
    else => fail Mistake { message: "'{head}' isn't a kind of line" }
  }
}

fn Draft.add_pieces(edit self, place: Place, names: Str) {
  for name in items(names) {
    card = @find_card(name)
    if not @declared[card].1 and place != :hand {
      fail Mistake { message: "{name} is a spell, so it can only start in the hand" }
    }

    @pieces.push(Placement { card, side: place.side, zone: place.zone })
  }
}

fn Draft.add_card(edit self, name: Str, is_unit: Bool, details: Str) {
  if name.contains(",") or name.chars.any(c => c.is_unsafe_to_print()) {
    fail Mistake { message: "a name can't have a comma or a control character" }
  }

  if @cards.any(card => card.name == name) { fail Mistake { message: "{name} is described twice" } }

  var card = Card { name, is_unit, play: Ability { cost: 0 } }
  var cost: Stat? = none
  for detail in items(details) {
    match detail.words().list() {
      ["cost", amount] if cost is none => cost = stat(amount)
      ["guard"] if is_unit => card.is_guard = true
      ["swift"] if is_unit => card.is_swift = true
      [pair] if is_unit and pair.has('/') and card.health == 0 => {
        (card.attack, card.health) = stat_pair(pair)
      }
      else => fail Mistake { message: "didn't expect '{detail}' here" }
    }
  }

  card.play.cost = cost else fail Mistake { message: "{name} needs a cost, as in 'cost 2'" }
  if is_unit and card.health == 0 {
    fail Mistake { message: "{name} needs an attack, and a health of at least 1, as in '0/1'" }
  }

  @cards.push(card)
}

// An ability belongs to the latest card above it.
fn Draft.add_ability(edit self, head: Str, body: Str) {
  (timing, aimed_at) = head.cut_text(" at ")
  aim: Aim = if aimed_at is some(word) { parse_aim(word) } else { :nothing }
  edit card = @cards.last() else fail Mistake { message: "an ability has to follow a card" }

  var effects = List<Effect>()
  for item in items(body) {
    effects.push(parse_effect(item, aim, card.is_unit, @declared))
  }

  if effects.is_empty() {
    fail Mistake { message: "expected an effect after the colon" }
  }

  twice = Mistake { message: "{card.name} already has that kind of ability" }
  if timing == "play" {
    if not card.play.effects.is_empty() { fail twice }
    card.play = Ability { cost: card.play.cost, aim, effects }
  } else if not card.is_unit {
    fail Mistake { message: "a spell can only have a 'play' line" }
  } else if timing.strip_prefix("power ") is some(cost) {
    if card.power is not none { fail twice }
    card.power = Ability { cost: stat(cost), aim, effects }
  } else if Event.all.first_where(event => "when {event.words}" == head) is some(event) {
    if card.triggers.has(event) { fail twice }
    card.triggers[event] = effects
  } else {
    events = Event.all.map(event => "'when {event.words}'").join(", ")
    fail Mistake { message: "expected 'play', 'power COST', or one of {events}" }
  }
}

fn parse_aim(word: Str) -> Aim {
  match word {
    "any" => :anything
    "unit" => :unit
    "ally" => :ally
    "enemy" => :enemy
    else => fail Mistake { message: "expected any, unit, ally or enemy after 'at'" }
  }
}

fn parse_effect(text: Str, aim: Aim, is_unit: Bool, declared: [(Text, Bool)]) -> Effect {
  if text.strip_prefix("summon ") is some(name) {
    card = declared.find_where(each => each.0 == name and each.1)
      else fail Mistake { message: "no unit is called {name}" }

    return :summon(card)
  }

  match text.words().list() {
    ["damage", "foe", amount] => :damage(:foe, parse_amount(amount))
    ["damage", "target", amount] if aim == :anything => :damage(:target, parse_amount(amount))
    ["damage", who, amount] => :damage(units(who, aim, is_unit), parse_amount(amount))
    ["boost", who, amounts] => {
      (attack, health) = stat_pair(amounts)
      :boost(units(who, aim, is_unit), attack, health)
    }
    ["ready", who] => :ready(units(who, aim, is_unit))
    ["return", "self"] => :recall(:itself)
    ["return", who] => :recall(units(who, aim, is_unit))
    ["mana", amount] => :mana(stat(amount))
    else => fail Mistake { message: "'{text}' isn't an effect" }
  }
}

fn parse_amount(word: Str) -> Amount {
  if word == "mana" { :mana } else { :fixed(number(word, 1, puzzle.max_life)) }
}

// Reads a word that has to stand for units, and not for the foe or a spell.
fn units(word: Str, aim: Aim, is_unit: Bool) -> Who {
  who = Who.all.first_where(each => each.word == word) else fail Mistake {
    message: "expected target, self, foe, allies, enemies or all, not '{word}'",
  }

  match (who, aim) {
    (:target, :nothing) => fail Mistake { message: "there's no target, as the line has no 'at'" }
    (:foe, _) | (:target, :anything) => {
      fail Mistake { message: "only damage can go to the foe, or to a target 'at any'" }
    }
    (:itself, _) if not is_unit => fail Mistake { message: "a spell can only return itself" }
    else => who
  }
}

fn Draft.find_card(self, name: Str) -> Size {
  @declared.find_where(each => each.0 == name)
    else fail Mistake { message: "no card is called {name}" }
}

fn Draft.finish(self) -> Puzzle {
  mana = @mana else fail Mistake { message: "the puzzle needs a line such as 'mana: 5'" }
  life = @life else fail Mistake { message: "the puzzle needs a line such as 'life: 12'" }
  pieces = @pieces.sorted_by(piece => {
    (not @cards[piece.card].is_unit, piece.card, Int(piece.side), Int(piece.zone))
  })

  whole = Puzzle { mana, life, cards: @cards, pieces }
  if whole.pieces.size > puzzle.max_pieces or whole.unit_count() > puzzle.max_units {
    limits = "{puzzle.max_pieces} cards, and only {puzzle.max_units} of them can be units"
    fail Mistake { message: "a puzzle can have {limits}" }
  }

  for piece in whole.pieces {
    for effect in @cards[piece.card].effects() {
      if effect is :summon(card) and whole.pieces_of(card, piece.side).is_empty() {
        summons = "{@cards[piece.card].name} summons {@cards[card].name}"
        fail Mistake { message: "{summons}, so put one in its side's reserve" }
      }
    }
  }

  whole
}

fn items(list: Str) -> List<Str> {
  if list.is_empty() { [] } else { list.split(',').map(item => item.trim()) }
}

fn stat_pair(text: Str) -> (Stat, Stat) {
  (attack, some(health)) = text.cut('/')
    else fail Mistake { message: "expected attack/health, as in 2/1, not '{text}'" }

  (stat(attack), stat(health))
}

fn stat(text: Str) -> Stat { number(text, 0, puzzle.max_stat) }

fn number(text: Str, low: Int, high: Int) -> Int {
  claim if succeeds { low <= result <= high }

  if text.to_int() is some(value) and low <= value <= high { return value }
  fail Mistake { message: "expected a number from {low} to {high}, not '{text}'" }
}
