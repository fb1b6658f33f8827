fn basket_with(red: Int) -> Basket {
  Basket.new(Ball { dye: :red, length: red }, Ball { dye: :cream, length: 50 })
}

test "a stitch uses a length of its own yarn for each loop" {
  var basket = basket_with(3), valley = Valley.new(1)
  expect basket.work(Move { kind: :make_three }, edit valley)
    == (Stitch { kind: :make_three, dye: :red }, none)
  expect basket.deep.length == 0 and basket.pale.length == 50

  expect basket.work(Move { kind: :join_two, shade: :pale }, edit valley).0.dye == :cream
  expect basket.deep.length == 0 and basket.pale.length == 49
}

test "a ball that's too short for the stitch is replaced by a fleece" {
  var basket = basket_with(1), valley = Valley.new(1)
  (made, delivery) = basket.work(Move { kind: :make_two }, edit valley)
  expect made.dye == :purple and delivery == Delivery { sheep: 0, spent: :red, fresh: :purple }
  expect basket.deep == Ball { dye: :purple, length: 418 } and basket.pale.length == 50
}

test "a pale sheep's wool replaces the pale ball" {
  var basket = basket_with(9), valley = Valley.new(1)
  expect basket.refill(edit valley, 3) == Delivery { sheep: 3, spent: :cream, fresh: :gold }
  expect basket.pale == Ball { dye: :gold, length: 360 } and basket.deep.length == 9
}
