import ../../share/treats { Treat }

test "someone who counters whenever they may still gets to a verdict within 16 offers" (
  side: Side,
  seed: u32,
) {
  var game = Practice { side, dealt: secrets.deal() }, rng = random.new(seed)
  while game.bedtime.ending is none {
    if game.is_teddys_move() {
      game.let_teddy_move(edit rng)
    } else if game.bedtime.is_forced() {
      game.accept(game.bedtime.offers.size)
    } else {
      treat = rng.choice(Treat.all.filter(it => game.bedtime.servings_left(it) > 0)) else never
      game.propose(Offer { treats: [treat], remark: "" })
    }

    expect game.bedtime.offers.size <= 16
  }

  expect game.bedtime.ending is some(:decided(_))
}
