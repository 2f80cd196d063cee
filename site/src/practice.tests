test "Teddy calls off a duel that has run out of offers, whichever side he's on" {
  var game = Practice { side: each(Side.toddler, Side.parent), dealt: secrets.deal() }
  for _ in 0..60 { game.bedtime.propose(game.bedtime.turn(), [:cup], "") }
  game.bedtime.accept(:toddler, 60, game.dealt)
  expect game.is_teddys_move()

  var rng = random.new(1)
  game.let_teddy_move(edit rng)
  expect game.bedtime.ending == some(:called_off) and not game.is_teddys_move()
}
