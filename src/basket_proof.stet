// Why a row that's made a stitch at a time uses just the knitter's own yarn.
part of basket

// What making one stitch does to the ball of a shade, which needn't be the stitch's own.
spec fn is_worked(
  made: Stitch,
  shade: Shade,
  was: Basket,
  valley_was: Valley,
  now: Basket,
  valley: Valley,
) -> Bool {
  held = was.ball(shade)
  left = now.ball(shade)
  next = next_ball(valley_was, held.dye)
  is_next_kept = next_ball(valley, left.dye) == next
  if made.dye.shade != shade { return left == held and is_next_kept }

  lasts = made.kind.leaves <= held.length
  source = if lasts { held } else { next }
  made.dye == source.dye
    and left.dye == source.dye
    and left.length == source.length - made.kind.leaves
    and (is_next_kept or not lasts)
}

// What's known of one shade partway through a row. While her ball lasts, the same sheep is next.
spec fn is_partway(
  stitches: [Stitch],
  shade: Shade,
  start: Basket,
  valley_at_start: Valley,
  now: Basket,
  valley: Valley,
) -> Bool {
  held = start.ball(shade)
  next = next_ball(valley_at_start, held.dye)
  is_knitted_from(stitches, held, next, now.ball(shade))
    and if yarn_for(stitches, shade) <= held.length {
      next_ball(valley, held.dye) == next
        and loops_in(stitches, next.dye) == 0
        and loops_in(stitches, held.dye) == yarn_for(stitches, shade)
    } else {
      loops_in(stitches, next.dye) <= left_by(stitches)
    }
}

proof fn one_more(
  stitches: [Stitch],
  made: Stitch,
  shade: Shade,
  start: Basket,
  valley_at_start: Valley,
  was: Basket,
  valley_was: Valley,
  now: Basket,
  valley: Valley,
) {
  require left_by(stitches) + made.kind.leaves <= shortest_fleece
  require is_partway(stitches, shade, start, valley_at_start, was, valley_was)
  require is_worked(made, shade, was, valley_was, now, valley)
  claim is_partway(stitches + [made], shade, start, valley_at_start, now, valley)
}
