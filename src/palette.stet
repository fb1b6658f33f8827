// How each dye looks on the screen.
import extra/tui { Color }
import ./yarn { Dye }

table rgb(dye: Dye) -> (Int, Int, Int) {
  :red    => (186, 58, 52)
  :brown  => (146, 92, 54)
  :green  => (82, 128, 62)
  :teal   => (38, 124, 128)
  :blue   => (62, 92, 168)
  :purple => (126, 76, 148)
  :cream  => (238, 226, 198)
  :gold   => (236, 192, 92)
  :pink   => (236, 168, 178)
  :sky    => (166, 202, 234)
  :mint   => (172, 218, 182)
}

pub type Light = Int where 0 <= it <= 200

// Returns the dye's color, which fades to black as `light` falls from 100, and to white as it
// rises.
pub fn tint(dye: Dye, light: Light = 100) -> Color {
  (red, green, blue) = rgb(dye)
  :rgb(lit(red, light), lit(green, light), lit(blue, light))
}

fn lit(channel: Int, light: Light) -> u8 {
  require 0 <= channel <= 255

  if light <= 100 {
    u8(channel * light / 100)
  } else {
    u8(255 - (255 - channel) * (200 - light) / 100)
  }
}

expect tint(:red) == :rgb(186, 58, 52)
expect tint(:red, 0) == :rgb(0, 0, 0) and tint(:red, 200) == :rgb(255, 255, 255)
