// Reads a frame back cell by cell, for tests of what's drawn where, and in which yarn.
import colors { ColorSupport }
import extra/tui { Color, Frame, Pane, Style }
import ./palette { tint }
import ./stitch { Look, Loop }
import ./yarn { Dye }

pub data Cell { mark: Text, style: Style }

// Everything that the program draws is one column wide.
pub fn cells_of(frame: Frame) -> List<List<Cell>> {
  frame.runs().map(runs => {
    runs.flat_map(run => run.text.char_list()
      .map(mark => Cell { mark: "{mark}", style: run.style }))
  })
}

// Returns what a terminal shows once it has taken this output.
pub fn screen_after(output: [u8], columns: Int = 80, lines: Int = 24) -> Frame {
  var pane = Pane.new(columns, lines, 0)
  _ = pane.push(output)
  pane.frame(0)
}

// Returns a frame's first line as a terminal with these colors would show it.
pub fn on_terminal(frame: Frame, support: ColorSupport) -> List<Cell> {
  cells_of(screen_after(tui.format_runs(frame.runs()[0], support), 100, 1))[0]
}

fn all_tints() -> Map<Color, Dye> {
  var dyes = Map<Color, Dye>()
  for dye in Dye.all {
    for light in 10..=190 { dyes[tint(dye, light)] = dye }
  }

  dyes
}

const tints = all_tints()

// Returns the dye that has this color in some light.
pub fn dye_of(color: Color) -> Dye {
  tints.get(color) else panic("{color} isn't the color of any yarn")
}

// Returns the dyes of the cells that show this mark, from left to right.
pub fn dyes_marked(line: [Cell], mark: Str) -> List<Dye> {
  line.filter(cell => cell.mark == mark).map(cell => dye_of(cell.style.color))
}

table look_of(mark: Str) -> Look {
  "v" or `\/`        => :knit
  "-" or "--"        => :purl
  "o" or "()"        => :gap
  "\u{2572}" or "▀▄" => :left
  "\u{2571}" or "▄▀" => :right
  "^" or `/\`        => :joined
  "●" or "◖◗"        => :bobble
  else               => panic("{mark} isn't a stitch")
}

// Returns the loops on this line of the screen. They're the only cells that have a ground, and each
// has to stand out from a ground of its own color.
pub fn loops_on(line: [Cell], zoom: Int = 1) -> List<Loop> {
  line.filter(cell => cell.style.background is not :usual).chunks(zoom).map(cells => {
    dye = dye_of(cells[0].style.background)
    for cell in cells {
      expect dye_of(cell.style.background) == dye and dye_of(cell.style.color) == dye
      expect cell.style.color != cell.style.background
    }

    Loop { look: look_of(cells.map(cell => cell.mark).join("")), dye }
  })
}
