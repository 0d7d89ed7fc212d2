import ./spelling { Change }

fn main() {
  change = Change { from: 'E', to: 'I', context: :before('N') }
  Console.print(change.apply("MEND THE FERN").utf8_lossy())
}
