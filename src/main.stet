import ./game { Game }

fn main() {
  game = Game.new(1)
  for shop in game.street.shops { Console.print(shop.sign(game.history).utf8_lossy()) }
}
