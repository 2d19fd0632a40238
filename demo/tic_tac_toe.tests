test "the house rule takes away just the center opening" {
  var game = standard_game()
  game.join("house rule", :no_center_opening)
  openings = game.permitted(requests, blocks).map(request => request.event)
  expect openings == [0, 1, 2, 3, 5, 6, 7, 8].map(square => Event.mark(:x, square))
}

test "a random game is legal, and ends at its first line or a full board" (seed: Int) {
  var game = standard_game()
  game.join("house rule", :no_center_opening)
  events = play(edit game, seed)
  expect events[0] != :mark(:x, center)

  var board = Map<Int, Player>()
  for turn, event in events {
    :mark(player, square) = event else panic("a win without a line")
    expect player == Player.all[turn % 2] and not board.has(square)
    board[square] = player
    if lines.any(line => line.all(each_square => board.get(each_square) == player)) {
      expect events[turn + 1..] == [:win(player)]
      return
    }
  }

  expect board.size == 9
}
