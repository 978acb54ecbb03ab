// Reads a line that the player typed, and spells and reads the moves in a saved season.
import ./drawing
import ./game { Action }
import ./season { TypedMove }
import ./shapes { Shape, Spot, Turn }
import ./sheet { Letter }

pub type Command =
  | play(TypedMove)
  | look
  | orders
  | cutters
  | save(Name)
  | load(Name)
  | seasons
  | help
  | quit

// What a saved season is called.
pub type Name = Text where 1 <= it.size <= 20 and it.bytes.all(is_name_byte)

fn is_name_byte(byte: u8) -> Bool { byte is 'a'..='z' | '0'..='9' | '-' }

pub type Mistake =
  | unknown_command
  | extra_words
  | stamp_usage
  | shape
  | spot
  | turn
  | amount
  | letter
  | name

pub fn parse(line: Str) -> Command {
  lowered = line.lower_ascii()
  words = lowered.words().list()
  match words[..] {
    [] => :look
    ["blend"] => :play(:plain_blend)
    ["save", ..] => :save(parse_name(words[1..]))
    ["load", ..] => :load(parse_name(words[1..]))
    [verb, ..] => {
      command = one_word_command(verb) else return :play(:exact(parse_action(words)))
      check_at_most(0, words[1..])
      command
    }
  }
}

// Reads a line that `spell` wrote. There, `blend` with no amounts is the usual blend.
pub fn parse_saved(line: Str) -> Action { parse_action(line.words().list()) }

fn parse_action(words: [Str]) -> Action {
  verb = words.first() else fail Mistake.unknown_command
  rest = words[1..]

  match verb {
    "buy" => {
      check_at_most(1, rest)
      :buy(parse_shape(rest.first() else fail Mistake.shape))
    }
    "apprentice" | "fill" => {
      check_at_most(1, rest)
      :apprentice(if rest.first() is some(shape) { parse_shape(shape) } else { none })
    }
    "roll" => {
      check_at_most(1, rest)
      :roll(parse_amount(rest, 0))
    }
    "reroll" => {
      check_at_most(1, rest)
      :reroll(parse_amount(rest, 0))
    }
    "blend" => {
      check_at_most(2, rest)
      :blend(parse_amount(rest, 0), parse_amount(rest, 1))
    }
    "lift" | "undo" => {
      check_at_most(1, rest)
      :lift(if rest.first() is some(letter) { parse_letter(letter) } else { none })
    }
    "stamp" => parse_stamp(rest)
    else => {
      if shape_named(verb) is not none { return parse_stamp(words) }
      action = one_word_action(verb) else fail Mistake.unknown_command
      check_at_most(0, rest)
      action
    }
  }
}

table one_word_action(word: Str) -> Action? {
  "mix"    => :mix
  "bake"   => :bake
  "trash"  => :trash
  "sleep"  => :sleep
  "market" => :market
  else     => none
}

table one_word_command(word: Str) -> Command? {
  "orders"            => :orders
  "look"              => :look
  "cutters" or "shop" => :cutters
  "seasons"           => :seasons
  "help" or "?"       => :help
  "quit" or "exit"    => :quit
  else                => none
}

fn check_at_most(count: Int, words: [Str]) {
  if words.size > count { fail Mistake.extra_words }
}

fn parse_stamp(words: [Str]) -> Action {
  [shape, spot, ..] = words else fail Mistake.stamp_usage
  check_at_most(3, words)
  :stamp(parse_shape(shape), parse_spot(spot), parse_turn(words.get(2) else "up"))
}

fn parse_name(words: [Str]) -> Name {
  check_at_most(1, words)
  word = words.first() else fail Mistake.name
  Name.of(word) else fail Mistake.name
}

fn shape_named(word: Str) -> Shape? { Shape.from_name(word.trim_suffix("s")) }

fn parse_shape(word: Str) -> Shape { shape_named(word) else fail Mistake.shape }

fn parse_turn(word: Str) -> Turn {
  Turn.all.first_where(turn => turn.name.starts_with(word)) else fail Mistake.turn
}

fn parse_spot(word: Str) -> Spot {
  letter = word.get(0) else fail Mistake.spot
  if letter is not 'a'..='z' { fail Mistake.spot }
  row = word[1..].parse_digits(10) else fail Mistake.spot
  if not (1 <= row <= 99) { fail Mistake.spot }
  Spot { column: letter - 'a', row: Int(row) - 1 }
}

// Returns none if the player left this amount out.
fn parse_amount(words: [Str], index: Int) -> Size? {
  word = try words.get(index)
  amount = word.to_int() else fail Mistake.amount
  if not (1 <= amount <= 64) { fail Mistake.amount }
  amount
}

fn parse_letter(word: Str) -> Letter {
  if word.size != 1 or word[0] is not 'a'..='z' { fail Mistake.letter }
  Letter(word[0] - 'a')
}

// The line that `parse_saved` reads as this action. Every action that can be typed has one.
pub fn spell(action: Action) -> Text {
  match action {
    :buy(shape) => "buy {shape.name}"
    :mix => "mix"
    :roll(fresh) => "roll{spell_amount(fresh)}"
    :reroll(scraps) => "reroll{spell_amount(scraps)}"
    :blend(scraps, fresh) => "blend{spell_amount(scraps)}{spell_amount(fresh)}"
    :stamp(shape, spot, turn) => {
      square = drawing.spot_name(spot) else panic("a square that was typed has a name")
      "stamp {shape.name} {square} {turn.name}"
    }
    :apprentice(none) => "apprentice"
    :apprentice(some(shape)) => "apprentice {shape.name}"
    :lift(none) => "lift"
    :lift(some(letter)) => "lift {drawing.letter_name(letter).lower_ascii()}"
    :bake => "bake"
    :trash => "trash"
    :sleep => "sleep"
    :market => "market"
  }
}

fn spell_amount(amount: Size?) -> Text { amount.map(squares => " {squares}") else "" }
