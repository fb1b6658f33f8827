fn brightness(dye: Dye) -> Int {
  (red, green, blue) = rgb(dye)
  (299 * red + 587 * green + 114 * blue) / 1000
}

test "every pale yarn stands out from every deep one" {
  dye = each(Dye.all)
  expect if dye.shade is :pale { brightness(dye) > 170 } else { brightness(dye) < 120 }
}

// The angle on the color wheel, from red at 0 through green at 120 and blue at 240.
fn hue(dye: Dye) -> Int {
  (red, green, blue) = rgb(dye)
  top = max(red, max(green, blue))
  spread = top - min(red, min(green, blue))
  if top == red { return (60 * (green - blue) / spread).floor_mod(360) }
  if top == green { 120 + 60 * (blue - red) / spread } else { 240 + 60 * (red - green) / spread }
}

table hues(dye: Dye) -> (Int, Int) {
  :red            => (0, 10)
  :brown          => (15, 35)
  :cream or :gold => (35, 55)
  :green          => (90, 130)
  :mint           => (120, 160)
  :teal           => (170, 190)
  :sky            => (195, 215)
  :blue           => (215, 245)
  :purple         => (265, 300)
  :pink           => (330, 359)
}

// A habit such as "above a red one" is only any use if the red ones look red.
test "each yarn looks like its name" {
  dye = each(Dye.all)
  (low, high) = hues(dye)
  expect low <= hue(dye) <= high
}

expect brightness(:cream) > brightness(:gold)
