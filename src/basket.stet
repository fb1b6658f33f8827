// A knitter's two balls of yarn, which the sheep replace as they run out.
import ./habit { Move }
import ./stitch { Stitch }
import ./valley { SheepId, Valley }
import ./yarn { Ball, Dye, Shade }

// A ball that a sheep has supplied, in place of one that was `spent`.
pub data Delivery { sheep: SheepId, spent: Dye, fresh: Dye }

pub type Basket { pub readonly deep: Ball, pub readonly pale: Ball }
  claim @deep.dye.shade is :deep and @pale.dye.shade is :pale

pub fn Basket.new(deep: Ball, pale: Ball) -> Basket {
  require deep.dye.shade is :deep, pale.dye.shade is :pale

  Basket { deep, pale }
}

pub fn Basket.ball(self, shade: Shade) -> Ball {
  match shade {
    :deep => @deep
    :pale => @pale
  }
}

// Shears a sheep, and uses its wool in place of the ball of that shade.
pub fn Basket.refill(edit self, edit valley: Valley, sheep: SheepId) -> Delivery {
  spec wool = (old valley).flock[sheep]
  claim @ball(wool.dye.shade) == Ball { dye: wool.dye, length: wool.fleece }

  ball = valley.shear(sheep)
  spent = @ball(ball.dye.shade).dye
  match ball.dye.shade {
    :deep => @deep = ball
    :pale => @pale = ball
  }

  Delivery { sheep, spent, fresh: ball.dye }
}

// Makes a stitch, which uses a length of yarn for each loop that it leaves. A ball that's too short
// for the whole stitch is replaced first.
pub fn Basket.work(edit self, move: Move, edit valley: Valley) -> (Stitch, Delivery?) {
  claim result.0.kind == move.kind and result.0.dye.shade == move.shade
  claim result.0.dye == @ball(move.shade).dye
  spec held = (old self).ball(move.shade)
  claim (result.1 is not none) == (held.length < move.kind.leaves)
  claim match result.1 {
    none => @ball(move.shade).dye == held.dye
      and @ball(move.shade).length + move.kind.leaves == held.length
    some(delivery) => @ball(move.shade).dye == (old valley).flock[delivery.sheep].dye
      and @ball(move.shade).length + move.kind.leaves == (old valley).flock[delivery.sheep].fleece
  }

  var delivery: Delivery? = none
  if @ball(move.shade).length < move.kind.leaves {
    delivery = @refill(edit valley, valley.successor(@ball(move.shade).dye))
  }

  match move.shade {
    :deep => @deep.length -= move.kind.leaves
    :pale => @pale.length -= move.kind.leaves
  }

  (Stitch { kind: move.kind, dye: @ball(move.shade).dye }, delivery)
}
