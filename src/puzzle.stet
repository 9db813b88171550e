// What a puzzle is made of, and the actions that a player can name. README.md has the game's rules.

// These limits let a whole table fit in four words.
pub const max_units = 15
pub const max_pieces = 32
pub const max_life = 999

// Mana, attack and health stop growing here.
pub const max_stat = 30

pub type Stat = Int where 0 <= it <= max_stat
pub type Life = Int where 0 <= it <= max_life

// Whom an effect is for. Allies and enemies are seen from the side of the card that has the effect.
pub table Who | word: Str {
  target      | "target"
  itself      | "self"
  foe         | "foe"
  allies      | "allies"
  enemies     | "enemies"
  everyone    | "all"
}

// How much damage an effect deals. `mana` is as much as the player has when the effect happens.
pub type Amount = fixed(Life) | mana

pub type Effect =
  | damage(Who, Amount)
  | boost(Who, attack: Stat, health: Stat)
  | ready(Who)
  | recall(Who)
  | summon(card: Size)
  | mana(Stat)

// What the player has to choose as a target.
pub type Aim = nothing | anything | unit | ally | enemy

pub data Ability { cost: Stat, aim: Aim = :nothing, effects: List<Effect> = [] }

pub table Event | words: Str {
  hurt          | "hurt"
  dies          | "dies"
  attacks       | "attacks"
  spell         | "spell played"
  ally_enters   | "ally enters"
  ally_dies     | "ally dies"
}

// A spell has only a name and `play`.
pub data Card {
  name: Text,
  is_unit: Bool,
  play: Ability,
  attack: Stat = 0,
  health: Stat = 0,
  is_guard: Bool = false,
  is_swift: Bool = false,
  power: Ability? = none,
  triggers: Map<Event, List<Effect>> = Map(),
}

pub type Side = player | enemy

// A card that's `away` is in reserve, spent or destroyed. An enemy that's been returned is `gone`.
pub type Zone = board | hand | away | gone

// One copy of a card, and where it starts.
pub data Placement { card: Size, side: Side, zone: Zone }

pub data Puzzle {
  mana: Stat,
  life: Life,
  cards: List<Card>,
  // They're in the order that triggers fire, with all the units before the spells.
  pieces: List<Placement>,
  // The ways that the designer means it to be won. A spell's first copy stands for any of them.
  solutions: List<List<Action>> = [],
}

pub fn Puzzle.card_of(self, piece: Size) -> read Card { @cards[@pieces[piece].card] }

// Returns a piece's name without its copy's number.
pub fn Puzzle.title_of(self, piece: Size) -> Text {
  "{if @pieces[piece].side == :enemy { "enemy " } else { "" }}{@card_of(piece).name}"
}

pub fn Puzzle.name_of(self, piece: Size) -> Text {
  copies = @copies_of(piece)
  number = if copies.size > 1 { " #{copies.count(other => other <= piece)}" } else { "" }
  @title_of(piece) + number
}

// Nobody needs to know which copy of a spell is played.
pub fn Puzzle.name_in_step(self, piece: Size) -> Text {
  if @card_of(piece).is_unit { @name_of(piece) } else { @title_of(piece) }
}

pub fn Puzzle.unit_count(self) -> Size { @pieces.count(piece => @cards[piece.card].is_unit) }

// Returns the pieces that are the same card on the same side as this one, including itself.
pub fn Puzzle.copies_of(self, piece: Size) -> List<Int> {
  @pieces_of(@pieces[piece].card, @pieces[piece].side)
}

pub fn Puzzle.pieces_of(self, card: Size, side: Side) -> List<Int> {
  var found = List<Int>()
  for index, piece in @pieces {
    if piece.card == card and piece.side == side { found.push(index) }
  }

  found
}

// Returns the effects of all of a card's abilities and triggers.
pub fn Card.effects(self) -> List<Effect> {
  var effects = copy @play.effects
  if @power is some(power) { effects.extend(power.effects) }
  for _, triggered in @triggers { effects.extend(triggered) }
  effects
}

pub type Verb = play | power | attack
pub type Target = nothing | foe | unit(Size)

// The source is a piece, and so is a unit that's the target.
pub data Action { verb: Verb, source: Size, target: Target }

// Returns the same action with the first copy of each card, so that copies can't be told apart.
pub fn Puzzle.deed(self, action: Action) -> Action {
  target: Target = match action.target {
    :unit(piece) => :unit(@copies_of(piece)[0])
    :nothing | :foe => action.target
  }

  Action { verb: action.verb, source: @copies_of(action.source)[0], target }
}
