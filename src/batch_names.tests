import random { Rng }
import server/scenarios
import ./command { in_chicago, refused, run }
import ./helpers { log_of, problem_with }

fn look_alike(line: Int, name: Str, earlier_line: Int, earlier: Str) -> Text {
  "log.csv, line {line}: \"{name}\" on line {line} and \"{earlier}\" on line {earlier_line} "
    + "differ only in case, spaces or how an accent is encoded"
}

test "a warm reading isn't lost under a look-alike name" with scenarios {
  (name, other) =
    each(("soup", "Soup"), ("Pot 1", "pot1"), ("purée", "PURÉE"), ("purée 1", "PURE\u{301}E1"))
  log = log_of([
    "{name},2027-01-05 14:00,140",
    "{name},2027-01-05 15:00,68",
    "{name},2027-01-05 16:00,50",
    "{other},2027-01-05 16:30,90",
    "{name},2027-01-05 17:00,40",
  ])
  expect run(in_chicago, log) == refused(look_alike(5, other, 2, name))
}

// Each row is one letter, in the ways that it can be typed.
const letters: List<List<Text>> = [
  ["e", "E"],
  ["é", "É", "e\u{301}", "E\u{301}"],
  ["è", "È", "e\u{300}"],
  ["ệ", "Ệ", "ê\u{323}", "e\u{323}\u{302}", "E\u{302}\u{323}"],
  ["σ", "ς", "Σ"],
  ["ß", "ẞ", "ss", "SS", "s S"],
  ["2"],
  ["²"],
  ["-"],
]

const spaces: List<Text> = [" ", "  ", "\t", "\u{a0}", "\u{3000}", "\u{200b}", "\u{feff}"]

// `word` has the name's letters, as rows of `letters`.
data Name { word: List<Int>, typed: Text }

fn draw_name(edit rng: Rng) -> Name {
  word = List.filled_by(rng.between(1, 2), _ => rng.below(letters.size))
  var typed = ""
  for at, letter in word {
    if at > 0 and rng.chance(0.5) { typed.add(spaces[rng.below(spaces.size)]) }
    typed.add(letters[letter][rng.below(letters[letter].size)])
  }

  Name { word, typed }
}

test "a log is refused just when one name is typed in two ways" {
  var rng = random.new(1), refused = 0
  for _ in 0..10_000 {
    names = List.filled_by(rng.between(2, 12), _ => draw_name(edit rng))
    rows = names.map(name => "{" ".repeat(rng.below(2))}{name.typed},2027-01-05T14:00Z,70")
    var expected = "accepted"
    for at, name in names {
      first = names.find_where(other => other.word == name.word) else panic("it's one of them")
      if names[first].typed != name.typed {
        expected = "\"{name.typed}\" on line {at + 2} and \"{names[first].typed}\" on line "
          + "{first + 2} differ only in case, spaces or how an accent is encoded"
        refused += 1
        break
      }
    }

    expect (rows, problem_with(log_of(rows.map(row => row[..])))) == (rows, expected)
  }

  expect 2000 <= refused <= 8000
}
