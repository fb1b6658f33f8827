// The knitters as they are when the program starts.
import ./basket { Basket }
import ./circle { Circle, Knitter, Turn }
import ./habit { Habit }
import ./yarn { Ball, Dye, Length }

const cast_on_width = 31

fn knitter(
  name: Str,
  deep: Dye,
  pale: Dye,
  length: Length,
  take habits: List<Habit>,
  turn: Turn,
) -> Knitter {
  basket = Basket.new(Ball { dye: deep, length }, Ball { dye: pale, length })
  Knitter { name, basket, habits, turn }
}

pub fn gather(seed: Int) -> Circle {
  knitters = [
    knitter("Ada", :teal, :cream, 600, [], 4),
    knitter("Bryn", :purple, :pink, 520, [], 4),
    knitter("Cora", :blue, :cream, 440, [], 4),
    knitter("Dot", :red, :gold, 360, [], 4),
  ]
  Circle.new(knitters, cast_on_width, seed)
}
