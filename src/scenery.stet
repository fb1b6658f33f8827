// Draws the knitters and the sheep.
import extra/tui { Frame, Style }
import ./circle { Circle, Seat, circle_size }
import ./palette { tint }
import ./valley { Valley, flock_size }
import ./yarn { longest_ball }

const seat_width = 10

// Draws the circle on two lines. Whoever has the scarf moves her needles with each row.
pub fn draw_knitters(edit frame: Frame, circle: Circle, selected: Seat) {
  start = (frame.columns - seat_width * circle_size) / 2 + 3
  for seat, knitter in circle.knitters {
    column = start + seat * seat_width
    is_knitting = seat == circle.holder
    face = if not is_knitting {
      " (-.-) "
    } else if circle.scarf.newest() % 2 == 0 {
      "\\(^.^)/"
    } else {
      "/(^.^)\\"
    }

    frame.put(column, 0, face, Style { bold: is_knitting, dim: not is_knitting })
    frame.put(column, 1, "●", Style { color: tint(knitter.basket.deep.dye, 115) })
    frame.put(column + 1, 1, "●", Style { color: tint(knitter.basket.pale.dye) })
    frame.put(column + 3, 1, knitter.name, Style { reverse: seat == selected })
  }
}

// Draws the flock on four lines, above the keys that shear them. `time` makes them nibble.
pub fn draw_valley(edit frame: Frame, valley: Valley, time: Size) {
  grass = Style { color: tint(:green, 120) }
  frame.put(0, 0, "_.-^-._    _.^._      _.-^^-._   _", Style { color: tint(:teal) })
  frame.put(0, 2, ",.".repeat(frame.columns), grass)

  for id, sheep in valley.flock {
    column = id * frame.columns / flock_size
    puffs = 2 + sheep.fleece * 5 / 2 / longest_ball
    is_nibbling = (time + id * 3) / 5 % 2 == 0
    frame.put(column, 1, "@".repeat(puffs), Style { color: tint(sheep.dye, 115), bold: true })
    frame.put(column + puffs, 1, if is_nibbling { "▖" } else { "▘" }, Style {})
    frame.put(column, 2, "╹{" ".repeat(puffs - 2)}╹", Style {})
    frame.put(column + puffs, 2, "*", Style { color: tint(sheep.dye, 115) })
    frame.put(column + 1, 3, "{id + 1}", Style { dim: true })
  }
}
