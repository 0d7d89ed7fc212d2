import ./spelling { Change }
import ./timeline { Move, Timeline }

fn main() {
  var history = Timeline.new()
  history.add(Move { era: :saxon, change: Change { from: 'E', to: 'I', context: :before('N') } })
  Console.print(history.replay("MEND THE FERN").utf8_lossy())
}
