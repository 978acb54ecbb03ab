const d2 = Spot { column: 3, row: 1 }

fn exactly(action: Action) -> Command { :play(:exact(action)) }

expect parse("stamp star d2") == exactly(:stamp(:star, d2, :up))
expect parse("  Rabbit   D2  left ") == exactly(:stamp(:rabbit, d2, :left))
expect parse("swan d2 r") == exactly(:stamp(:swan, d2, :right))
expect parse("buy stars") == exactly(:buy(:star))
expect parse("roll") == exactly(:roll(none))
expect parse("reroll 20") == exactly(:reroll(20))
expect parse("blend 10 30") == exactly(:blend(10, 30))
expect parse(" Blend ") == :play(:plain_blend)
expect parse_saved("blend") == :blend(none, none)
expect parse("lift B") == exactly(:lift(Letter(1)))
expect parse("undo") == exactly(:lift(none))
expect parse("apprentice") == exactly(:apprentice(none))
expect parse("fill stars") == exactly(:apprentice(:star))
expect parse("") == :look
expect parse("save Plan-2") == :save("plan-2")
expect parse("LOAD 7") == :load("7")
expect parse("save abcdefghijklmnopqrst") == :save("abcdefghijklmnopqrst")

expect parse("dance") fails :unknown_command
expect parse("mix 2") fails :extra_words
expect parse("seasons ann") fails :extra_words
expect parse("star") fails :stamp_usage
expect parse("buy") fails :shape
expect parse("stamp blob d2") fails :shape
expect parse("star d2 sideways") fails :turn
expect parse("lift 2") fails :letter

test "a square has a letter and a row" {
  spot = each("d", "2d", "d0", "d-1", "é2", "dé", "d9223372036854775807", "d99999999999999999999")
  expect parse("star {spot}") fails :spot
}

test "a name is 1 to 20 ASCII letters, digits or hyphens" {
  name = each("", "abcdefghijklmnopqrstu", "../ann", "a/b", ".", "ann.stall", "a_b", "zoé", "a\0")
  verb = each("save", "load")
  expect parse("{verb} {name}") fails :name
  expect parse("{verb} {name} ann bob") fails :extra_words
}

test "an amount fits on a sheet" {
  expect parse("blend {each("0", "-4", "65", "lots", "99999999999999999999")}") fails :amount
}

test "no words can crash the parser" (first: Text, second: Text) {
  verb = each("", "buy", "roll", "blend", "lift", "stamp", "star", "star a1", "save")
  _ = parse("{verb} {first} {second}") catch _ { return }
}

fn check_spelling(line: Str) {
  action: Action = match parse(line) {
    :play(:exact(typed)) => typed
    :play(:plain_blend) => :blend(none, none)  // It's saved so if it holds nothing back.
    else => panic("the line is a move")
  }

  expect parse_saved(spell(action)) == action
}

test "every move that can be typed is spelled so that it reads back" {
  letters = "abcdefghijklmnopqrstuvwxyz"
  for verb in "mix roll reroll blend fill undo bake trash sleep market".words() {
    check_spelling(verb)
  }

  for first in 1..=64 {
    for verb in "roll reroll blend".words() { check_spelling("{verb} {first}") }
    for second in 1..=64 { check_spelling("blend {first} {second}") }
  }

  for letter in letters.chars { check_spelling("lift {letter}") }
  for shape in Shape.all {
    for verb in "buy fill".words() { check_spelling("{verb} {shape.name}") }
    for letter in letters.chars {
      for row in 1..=99 {
        for turn in Turn.all { check_spelling("{shape.name} {letter}{row} {turn.name}") }
      }
    }
  }
}
