// An expert knows the abbreviations by heart, and nothing here comes from the code that wrote them.
// She also reads each step out to the novice, who looks it up and knits beside her.
import ./novice { Needles, Shape }
import ./stitch { Look, Loop }
import ./yarn { Dye }

// Returns how many loops an abbreviation takes, and what it leaves, in the order that they're made
// and as the front shows them. One that makes no sense on this side is refused.
fn meaning_of(word: Str, is_front: Bool) -> (Int, List<Look>) {
  match (word, is_front) {
    ("k", true) | ("p", false) => (1, [:knit])
    ("p", true) | ("k", false) => (1, [:purl])
    ("yo", _) => (0, [:gap])
    ("MB", true) | ("MBp", false) => (1, [:bobble])
    ("kfb", true) => (1, [:right, :left])
    ("pfb", false) => (1, [:left, :right])
    ("kyok", true) => (1, [:right, :gap, :left])
    ("pyop", false) => (1, [:left, :gap, :right])
    ("k2tog", true) | ("ssk", true) | ("p2tog", false) | ("ssp", false) => (2, [:joined])
    ("k3tog", true) | ("p3tog", false) => (3, [:joined])
    ("LPC", true) => (2, [:purl, :left])
    ("LPC", false) => (2, [:left, :purl])
    ("RPC", true) => (2, [:right, :purl])
    ("RPC", false) => (2, [:purl, :right])
    ("RC", true) => (2, [:right, :left])
    ("RCp", false) => (2, [:left, :right])
    else => panic("{word} can't be worked on this side")
  }
}

fn number(digits: Str) -> Int { digits.to_int() else panic("{digits} isn't a number") }

fn between(text: Str, start: Str, end: Str) -> Str {
  (text.cut_text(start).1 else panic("{text} has no {start}")).cut_text(end).0
}

// Turns "k2, (yo, ssk) 2 times" into k, k, yo, ssk, yo, ssk.
fn single_steps(steps: Str) -> List<Text> {
  var done = List<Text>(), group_start = 0
  for step in steps.split_text(", ") {
    if step.starts_with("(") { group_start = done.size }
    (word, ending) = step.trim_prefix("(").cut(')')
    if word[..1] is "k" | "p" and word[1..].to_int() is some(count) {
      for _ in 0..count { done.push(word[..1]) }
    } else {
      done.push(word)
    }

    if ending is some(times) {
      group = copy done[group_start..]
      for _ in 1..number(between(times, " ", " times")) { done.extend(group) }
    }
  }

  done
}

// What each of the readers has on her needle after a row, from left to right.
pub data Knitted { loops: List<Loop>, shapes: List<Shape> }

// Returns the rows' lines in the order that they're worked, going back wherever the text says to.
fn rows_to_work(text: Str) -> List<Text> {
  var worked = List<Text>()
  for line in text.cut_text("Bind off ").0.lines() {
    if line.starts_with("Row ") {
      expect line.starts_with("Row {worked.size + 1} (")
      worked.push(line)
    } else if line.starts_with("Repeat ") {
      (from, to) = (number(between(line, "rows ", " ")), number(between(line, " to ", " ")))
      again = copy worked[from - 1..to]
      for _ in 1..number(between(line, "knitted them ", " times")) { worked.extend(again) }
      expect number(between(line, "(", " rows in all").replace(",", "")) == worked.size
    }
  }

  worked
}

// Has both readers knit the whole text, and checks its counts and lists on the way.
pub fn follow(text: Str) -> List<Knitted> {
  var on_needle = number(between(text, "Cast on ", " ")), rows = List<Knitted>()
  var colors_used = Set<Text>(), words_used = Set<Text>()
  for line in rows_to_work(text) {
    is_front = rows.size % 2 == 0
    expect between(line, " (", "): ") == if is_front { "RS" } else { "WS" }

    var used = 0, loops = List<Loop>(), needles = Needles { width: on_needle, is_front }
    for color in between(line, ": ", ". [").split_text("; ") {
      (name, steps) = color.trim_prefix("in ").cut_text(", ")
      dye = Dye.from_name(name) else panic("{name} isn't a color")
      _ = colors_used.add(name)
      for word in single_steps(steps else panic("nothing is knitted in {name}")) {
        _ = words_used.add(word)
        needles.follow(between(text, "\n  {word} ", "\n").trim())
        (takes, looks) = meaning_of(word, is_front)
        used += takes
        for look in looks { loops.push(Loop { look, dye }) }
      }
    }

    expect used == on_needle and line.ends_with("[uses {used}, leaves {loops.size}]")
    on_needle = loops.size
    if is_front { loops.reverse() }
    rows.push(Knitted { loops, shapes: needles.finish() })
  }

  expect number(between(text, "Bind off ", " ")) == on_needle

  // She was told to buy just the yarns that she needed, and to learn just the words.
  expect between(text, "Yarn: ", "\n").split_text(", ").map(name => "{name}").sorted()
    == colors_used.keys().sorted()
  explained = text.lines().filter(line => line.starts_with("  "))
  expect explained.map(line => "{line.trim().cut(' ').0}").sorted() == words_used.keys().sorted()
  rows
}
