// The knitters as they are when the program starts.
import ./basket { Basket }
import ./circle { Circle, Knitter }
import ./lesson { Lesson }
import ./yarn { Ball, Dye, Length }

const cast_on_width = 29

fn knitter(name: Str, deep: Dye, pale: Dye, length: Length, lesson: Lesson) -> Knitter {
  require deep.shade is :deep, pale.shade is :pale

  basket = Basket.new(Ball { dye: deep, length }, Ball { dye: pale, length })
  Knitter { name, basket, habits: lesson.habits(), turn: lesson.turn }
}

pub fn gather(seed: Int) -> Circle {
  knitters = [
    knitter("Ada", :teal, :sky, 600, :branches),
    knitter("Bryn", :purple, :pink, 520, :lace),
    knitter("Cora", :blue, :cream, 560, :triangles),
    knitter("Dot", :red, :gold, 360, :stripes),
  ]
  Circle.new(knitters, cast_on_width, seed)
}
