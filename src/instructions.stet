// Writes a stretch of the scarf as plain row-by-row instructions.
import ./pattern { Line, Side, StitchRun, lines_for }
import ./scarf { Scarf }
import ./stitch { Kind }
import ./stretch { Times }
import ./yarn { Dye }

// The abbreviations that the instructions use.
table Term | short: Str | meaning: Str {
  k        | "k"        | "knit"
  p        | "p"        | "purl"
  yo       | "yo"       | "yarn over (make a backward loop at an edge, or after another yo)"
  kfb      | "kfb"      | "knit into the front and the back of one stitch"
  pfb      | "pfb"      | "purl into the front and the back of one stitch"
  kyok     | "kyok"     | "knit, yarn over and knit, all into one stitch"
  pyop     | "pyop"     | "purl, yarn over and purl, all into one stitch"
  k2tog    | "k2tog"    | "knit two together"
  p2tog    | "p2tog"    | "purl two together"
  k3tog    | "k3tog"    | "knit three together"
  p3tog    | "p3tog"    | "purl three together"
  ssk      | "ssk"      | "slip two knitwise one at a time, put them back, and knit them together through the back"
  ssp      | "ssp"      | "slip two knitwise one at a time, put them back, and purl them together through the back"
  mb       | "MB"       | "bobble: knit, yarn over and knit into one stitch; turn; purl three; turn; knit three together; push it to the right side"
  mbp      | "MBp"      | "bobble: purl, yarn over and purl into one stitch; turn; knit three; turn; purl three together; push it to the right side"
  lpc      | "LPC"      | "hold one on a cable needle in front, p1, then knit the held one"
  rpc      | "RPC"      | "hold one on a cable needle behind, k1, then purl the held one"
  rc       | "RC"       | "hold one on a cable needle behind, k1, then knit the held one"
  rcp      | "RCp"      | "hold one on a cable needle behind, p1, then purl the held one"
}

// Returns what to do so that the stitch comes out as the front of the scarf shows it. From the
// back, a knit is a purl and the order is reversed, but a cross is held on the same side.
table terms(kind: Kind, side: Side) -> List<Term> {
  :knit        | :front => [:k]
  :knit        | :back  => [:p]
  :purl        | :front => [:p]
  :purl        | :back  => [:k]
  :bobble      | :front => [:mb]
  :bobble      | :back  => [:mbp]
  :make_two    | :front => [:kfb]
  :make_two    | :back  => [:pfb]
  :make_three  | :front => [:kyok]
  :make_three  | :back  => [:pyop]
  :join_two    | :front => [:k2tog]
  :join_two    | :back  => [:p2tog]
  :join_three  | :front => [:k3tog]
  :join_three  | :back  => [:p3tog]
  :gap_left    | :front => [:k2tog, :yo]
  :gap_left    | :back  => [:yo, :p2tog]
  :gap_right   | :front => [:yo, :ssk]
  :gap_right   | :back  => [:ssp, :yo]
  :cross_left  | _      => [:lpc]
  :cross_right | _      => [:rpc]
  :cross_pair  | :front => [:rc]
  :cross_pair  | :back  => [:rcp]
}

fn write_run(run: StitchRun, side: Side) -> Text {
  once = terms(run.stitch.kind, side).map(term => term.short).join(", ")
  if run.stitch.kind is :knit | :purl { return "{once}{run.length}" }

  if run.length == 1 { once } else { "({once}) {run.length} times" }
}

fn write_line(number: Int, line: Line) -> Text {
  colors = line.runs.chunks_by(run => run.stitch.dye).map(runs => {
    steps = runs.map(run => write_run(run, line.side)).join(", ")
    "in {runs[0].stitch.dye.name}, {steps}"
  })

  side = if line.side is :front { "RS" } else { "WS" }
  "Row {number} ({side}): {colors.join("; ")}. [uses {line.uses}, leaves {line.leaves}]"
}

fn has_dye(line: Line, dye: Dye) -> Bool { line.runs.any(run => run.stitch.dye == dye) }

fn has_term(line: Line, term: Term) -> Bool {
  line.runs.any(run => terms(run.stitch.kind, line.side).has(term))
}

// The instructions stand alone, so they count their rows from 1, wherever the stretch starts.
pub fn write(scarf: Scarf, first: Size, last: Size, times: Times = 1) -> Text {
  require 1 <= first <= last < scarf.rows.size

  // It asks for the lines of this very stretch, and of no other.
  claim lines_for(scarf, first, last) returned _
  claim lines_for.calls.size == 1

  lines = lines_for(scarf, first, last)
  dyes = Dye.all.filter(dye => lines.any(line => has_dye(line, dye)))
  how_often = if times > 1 { ", {times} times" } else { "" }
  var text = """
    The Endless Valley Scarf, rows {first} to {last}{how_often}

    Yarn: {dyes.map(dye => dye.name).join(", ")}
    Knit flat, and turn after each row. RS is the right side, and WS the wrong side.
    Carry an idle color loosely along the wrong side, or cut it and join it again.
    Each row ends with how many stitches it uses, and how many it leaves.


    """
  for term in Term.all {
    if lines.any(line => has_term(line, term)) {
      text.add("  {term.short.pad_end(6)}{term.meaning}\n")
    }
  }

  text.add("\nCast on {lines[0].uses.with_noun("stitch", "stitches")}.\n")
  for at, line in lines { text.add("{write_line(at + 1, line)}\n") }
  if times > 1 {
    text.add("Repeat rows 1 to {lines.size} until you have knitted them {times} times ")
    text.add("({(lines.size * times).with_commas()} rows in all).\n")
  }

  text.add("Bind off {lines[lines.size - 1].leaves.with_noun("stitch", "stitches")}.\n")
  text
}
