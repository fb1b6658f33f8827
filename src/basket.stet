// A knitter's two balls of yarn, which the sheep replace as they run out.
part basket_proof

import bytes { Bytes }
import ./habit { Move, loops_left, loops_taken }
import ./stitch { Stitch, left_by, taken_by }
import ./valley { SheepId, Valley, is_only_shorn, shortest_fleece }
import ./yarn { Ball, Dye, Shade }

// A ball that a sheep has supplied, in place of one that was `spent`.
pub data Delivery { sheep: SheepId, spent: Dye, fresh: Dye }

pub type Basket { pub readonly deep: Ball, pub readonly pale: Ball }
  claim @deep.dye.shade is :deep and @pale.dye.shade is :pale

pub Basket is Bytes

pub fn Basket.new(deep: Ball, pale: Ball) -> Basket {
  require deep.dye.shade is :deep, pale.dye.shade is :pale

  Basket { deep, pale }
}

pub fn Basket.ball(self, shade: Shade) -> Ball {
  match shade {
    :deep => @deep
    :pale => @pale
  }
}

// Shears a sheep, and uses its wool in place of the ball of that shade.
pub fn Basket.refill(edit self, edit valley: Valley, sheep: SheepId) -> Delivery {
  spec wool = (old valley).flock[sheep]
  claim @ball(wool.dye.shade) == Ball { dye: wool.dye, length: wool.fleece }
  claim is_only_shorn(old valley, valley)

  ball = valley.shear(sheep)
  spent = @ball(ball.dye.shade).dye
  match ball.dye.shade {
    :deep => @deep = ball
    :pale => @pale = ball
  }

  Delivery { sheep, spent, fresh: ball.dye }
}

// Makes a stitch, which uses a length of yarn for each loop that it leaves. A ball that's too short
// for the whole stitch is replaced first.
pub fn Basket.work(edit self, move: Move, edit valley: Valley) -> (Stitch, Delivery?) {
  claim result.0.kind == move.kind and result.0.dye.shade == move.shade
  claim result.0.dye == @ball(move.shade).dye
  spec held = (old self).ball(move.shade)
  claim (result.1 is not none) == (held.length < move.kind.leaves)
  claim match result.1 {
    none => @ball(move.shade).dye == held.dye
      and @ball(move.shade).length + move.kind.leaves == held.length
    some(delivery) => @ball(move.shade).dye == (old valley).flock[delivery.sheep].dye
      and @ball(move.shade).length + move.kind.leaves == (old valley).flock[delivery.sheep].fleece
  }

  claim every shade: Shade {
    is_worked(result.0, shade, old self, old valley, self, valley)
  }

  claim is_only_shorn(old valley, valley)

  var delivery: Delivery? = none
  if @ball(move.shade).length < move.kind.leaves {
    delivery = @refill(edit valley, valley.successor(@ball(move.shade).dye))
  }

  match move.shade {
    :deep => @deep.length -= move.kind.leaves
    :pale => @pale.length -= move.kind.leaves
  }

  (Stitch { kind: move.kind, dye: @ball(move.shade).dye }, delivery)
}

// How much yarn of this shade the stitches take.
spec fn yarn_for(stitches: [Stitch], shade: Shade) -> Int {
  stitches.sum(made => if made.dye.shade == shade { made.kind.leaves } else { 0 })
}

spec fn loops_in(stitches: [Stitch], dye: Dye) -> Int {
  stitches.sum(made => if made.dye == dye { made.kind.leaves } else { 0 })
}

// Each stitch of its shade has the color of the `held` ball for as long as that lasts, and then of
// the `next` one.
spec fn has_colors_of(stitches: [Stitch], held: Ball, next: Ball) -> Bool {
  every at, made in stitches {
    lasts = yarn_for(stitches[..at + 1], held.dye.shade) <= held.length
    made.dye.shade != held.dye.shade or made.dye == if lasts { held.dye } else { next.dye }
  }
}

// The ball that's `left` is shorter by just what was knitted from it.
spec fn is_left_over(stitches: [Stitch], held: Ball, next: Ball, left: Ball) -> Bool {
  source = if yarn_for(stitches, held.dye.shade) <= held.length { held } else { next }
  left.dye == source.dye and left.length == source.length - loops_in(stitches, source.dye)
}

// A fleece is longer than a row, so no row needs a third ball of one shade.
spec fn is_knitted_from(stitches: [Stitch], held: Ball, next: Ball, left: Ball) -> Bool {
  has_colors_of(stitches, held, next) and is_left_over(stitches, held, next, left)
}

// Returns the ball that would replace one of this color.
spec fn next_ball(valley: Valley, spent: Dye) -> Ball {
  sheep = valley.flock[valley.successor(spent)]
  Ball { dye: sheep.dye, length: sheep.fleece }
}

// The stitches were made from the basket as it `was` and from the valley's sheep, and `now` is
// left.
pub spec fn uses_own_yarn(stitches: [Stitch], was: Basket, valley: Valley, now: Basket) -> Bool {
  is_knitted_from(stitches, was.deep, next_ball(valley, was.deep.dye), now.deep)
    and is_knitted_from(stitches, was.pale, next_ball(valley, was.pale.dye), now.pale)
}

pub spec fn moves_in(stitches: [Stitch]) -> [Move] {
  stitches.map(made => Move { kind: made.kind, shade: made.dye.shade })
}

// Returns a row's stitches, and the last ball that had to be fetched for them.
pub fn Basket.work_all(edit self, moves: [Move], edit valley: Valley) -> (List<Stitch>, Delivery?) {
  proved require loops_left(moves) <= shortest_fleece
  claim moves_in(result.0) == moves
  claim taken_by(result.0) == loops_taken(moves) and left_by(result.0) == loops_left(moves)
  claim uses_own_yarn(result.0, old self, old valley, self)
  claim is_only_shorn(old valley, valley)

  var stitches = List<Stitch>(), latest: Delivery? = none
  for at, move in moves {
    invariant left_by(stitches) == loops_left(moves[..at])

    // The deep stitches so far came from her own ball, or from the one that replaced it.
    invariant is_partway(stitches, :deep, old self, old valley, self, valley)

    // So did the pale ones.
    invariant is_partway(stitches, :pale, old self, old valley, self, valley)

    spec was = self
    spec valley_was = valley
    (made, delivery) = @work(move, edit valley)
    proof one_more(stitches, made, :deep, old self, old valley, was, valley_was, self, valley)
    proof one_more(stitches, made, :pale, old self, old valley, was, valley_was, self, valley)
    stitches.push(made)
    latest = delivery else latest
  }

  (stitches, latest)
}
