// Tic-tac-toe between two random players. Each rule is a scenario, so a house rule is added without
// touching the others.
import random
import scenarios { Runner }

type Player = x | o

// The squares are numbered from 0 to 8, row by row.
type Event = mark(Player, Int) | win(Player)

type Rule =
  | plays(Player)
  | turn_of(Player)
  | taken(List<Int>)
  // Holds the squares that the player still needs for one line, and claims the win when it has
  // them.
  | needs(Player, List<Int>)
  // What a line becomes once it has won. It blocks everything, even a second win by the same mark.
  | game_over
  // The house rule, which finishes after the first move.
  | no_center_opening

const center = 4

const lines = [
  [0, 1, 2],
  [3, 4, 5],
  [6, 7, 8],
  [0, 3, 6],
  [1, 4, 7],
  [2, 5, 8],
  [0, 4, 8],
  [2, 4, 6],
]

fn requests(rule: Rule) -> List<Event> {
  match rule {
    :plays(player) => List.filled_by(9, square => :mark(player, square))
    :needs(player, []) => [:win(player)]
    else => []
  }
}

fn awaits(rule: Rule, event: Event) -> Bool {
  :mark(mover, square) = event else return false
  match rule {
    :turn_of(_) | :taken(_) | :no_center_opening => true
    :needs(player, squares) => mover == player and squares.has(square)
    :plays(_) | :game_over => false
  }
}

fn blocks(rule: Rule, event: Event) -> Bool {
  :mark(mover, square) = event else return rule is :game_over
  match rule {
    :plays(_) => false
    :turn_of(player) => mover != player
    :taken(squares) => squares.has(square)
    :needs(_, squares) => squares.is_empty()
    :game_over => true
    :no_center_opening => square == center
  }
}

fn advance(rule: Rule, event: Event) -> Rule? {
  :mark(mover, square) = event else return :game_over
  match rule {
    :turn_of(_) => :turn_of(if mover == :x { :o } else { :x })
    :taken(squares) => :taken(squares + [square])
    :needs(player, squares) => :needs(player, squares.filter(other => other != square))
    :no_center_opening => none
    :plays(_) | :game_over => rule
  }
}

fn standard_game() -> Runner<Rule> {
  var game = Runner<Rule>.new()
  game.join("take turns", :turn_of(:x))
  game.join("one mark to a square", :taken([]))
  for player in Player.all {
    game.join("{player} plays", :plays(player))
    for line in lines {
      game.join("{player} wins by {line}", :needs(player, line.list()))
    }
  }

  game
}

fn play(edit game: Runner<Rule>, seed: Int) -> List<Event> {
  var rng = random.new(seed), events = List<Event>()
  while game.step(
    requests,
    awaits,
    blocks,
    advance,
    offered => scenarios.by_number(offered, rng.next()),
  ) is :chose(choice) {
    events.push(choice.event)
  }

  events
}

fn main() {
  var game = standard_game()
  Console.print("Standard rules: {game.permitted(requests, blocks).size} openings")
  game.join("house rule", :no_center_opening)
  Console.print("With the house rule: {game.permitted(requests, blocks).size} openings")
  for event in play(edit game, Random.below(1_000_000)) { Console.print("{event}") }
}
