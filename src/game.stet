// One duel: the secret words, the turns, the wagers and the score.
import ./deal { Deal, has_separate_sources, is_fair_hand }
import ./own_shop
import ./own_sign { OwnSign }
import ./rules
import ./search
import ./street { Street, is_up }
import ./temper { Temper }
import ./timeline { Move, Timeline, Traveler, total_turns, traveler_on }
import ./wagers { Wager, has_been_up, stake }

pub const last_turn_points = 3

pub type Game {
  pub readonly street: Street,
  pub readonly history: Timeline,
  human_targets: List<Text>,
  computer_targets: List<Text>,
  human_wagers: List<Wager> = [],
  computer_wagers: List<Wager> = [],
}
  // Each traveler wants three of the street's rumors, and starts with none of them on a sign.
  claim is_fair_hand(@human_targets, @street) and is_fair_hand(@computer_targets, @street)

  // No hand needs the same word of the signs twice, even without the player's sign to draw on.
  claim has_separate_sources(@human_targets, own_shop.removed(@street))
    and has_separate_sources(@computer_targets, own_shop.removed(@street))

  claim every method {
    @human_targets == old @human_targets
      and @computer_targets == old @computer_targets
      and @street == old @street
  }

  // No change is ever lost or rewritten.
  claim every method { (old @history.moves).is_prefix_of(@history.moves) }

  claim is_within_allowance(@human_wagers) and is_within_allowance(@computer_wagers)

  // A wager is final.
  claim every method {
    (old @human_wagers).is_prefix_of(@human_wagers)
      and (old @computer_wagers).is_prefix_of(@computer_wagers)
  }

  // A new wager belongs to this round, and is on a word that has never been on a sign.
  claim every method {
    adds_only_timely(old @human_wagers, @human_wagers, @street, @history.moves)
      and adds_only_timely(old @computer_wagers, @computer_wagers, @street, @history.moves)
  }

// Three a game, one a round and one on a word.
spec fn is_within_allowance(made: [Wager]) -> Bool {
  made.size <= 3 and every at, wager in made {
    every earlier in made[..at] { earlier.round != wager.round and earlier.word != wager.word }
  }
}

spec fn adds_only_timely(before: [Wager], after: [Wager], street: Street, moves: [Move]) -> Bool {
  every at in before.size..after.size {
    after[at].round == moves.size / 2 + 1 and not has_been_up(after[at].word, street, moves)
  }
}

// The player's shop is added after the deal, so that it has no say in it.
pub fn Game.new(seed: u32, sign: OwnSign? = none) -> Game {
  claim if succeeds {
    result.history.moves.is_empty() and result.next_traveler() == :human
  }

  Deal { street, human_targets, computer_targets } = Deal.from_seed(seed)
  game = Game { street, history: Timeline.new(), human_targets, computer_targets }
  chosen = sign else return game
  Game { ..game, street: own_shop.added(game.street, chosen) }
}

// A sign adds its shop, and alters nothing that the seed gives without it. It's refused just when
// it has a word from the windows, so a refusal says nothing of who wants what.
pub proof fn own_sign_keeps_the_deal(seed: u32, sign: OwnSign) {
  claim if Game.new(seed) returns plain and Game.new(seed, sign) returns mine {
    own_shop.is_extension(mine.street, plain.street, sign)
      and not own_shop.clashes(plain.street, sign)
      and every traveler: Traveler { mine.targets(traveler) == plain.targets(traveler) }
  }

  claim if Game.new(seed) returns plain and Game.new(seed, sign) fails {
    own_shop.clashes(plain.street, sign)
  }
}

// Whether two games agree in all that this traveler knows. The opponent's words and wagers may
// differ.
pub spec fn look_alike(traveler: Traveler, one: Game, other: Game) -> Bool {
  one.street == other.street
    and one.history == other.history
    and one.targets(traveler) == other.targets(traveler)
    and one.wagers(traveler) == other.wagers(traveler)
}

pub fn Game.targets(self, traveler: Traveler) -> [Text] {
  // The claims about secrets and scores rely on this.
  claim result == if traveler == :human { @human_targets } else { @computer_targets }

  match traveler {
    :human => @human_targets
    :computer => @computer_targets
  }
}

// In the order that they were made.
pub fn Game.wagers(self, traveler: Traveler) -> [Wager] {
  claim result == if traveler == :human { @human_wagers } else { @computer_wagers }

  match traveler {
    :human => @human_wagers
    :computer => @computer_wagers
  }
}

pub fn Game.is_over(self) -> Bool {
  // Secrets are only kept until then, so it mustn't come early.
  claim result == (@history.moves.size == 12)

  @history.is_full()
}

pub fn Game.next_traveler(self) -> Traveler { traveler_on(@history.moves.size) }

pub fn Game.play(edit self, move: Move) {
  claim succeeds == rules.allows(old @history, move)
  claim if succeeds { @history.moves == old @history.moves + [move] }
  claim if succeeds { @next_traveler() != (old self).next_traveler() }
  claim if fails { identical(self, old self) }
  claim if rules.refusal(old @history, move) is some(reason) { fails reason }
  claim @human_wagers == old @human_wagers and @computer_wagers == old @computer_wagers

  if rules.refusal(@history, move) is some(reason) { fail reason }
  @history.add(move)
}

// Seals a wager for the traveler whose turn it is, who keeps the turn.
pub fn Game.wager(edit self, word: Str) {
  require not @is_over()

  traveler = @next_traveler()
  refusal = wagers.refusal(word, @street, @history, @targets(traveler), @wagers(traveler))
  if refusal is some(reason) { fail reason }

  edit made = if traveler == :human { @human_wagers } else { @computer_wagers }
  made.push(Wager { word, round: @history.round() })
}

// The computer wagers if it's sure enough, from just what it knows.
pub fn Game.let_computer_wager(edit self, temper: Temper) {
  proved require @next_traveler() == :computer
  claim identical(self, Game { ..old self, computer_wagers: @computer_wagers })
  claim match wagers.choose(@street, @history, @computer_targets, old @computer_wagers, temper) {
    some(word) =>
      @computer_wagers == old @computer_wagers + [Wager { word, round: @history.round() }]
    none => @computer_wagers == old @computer_wagers
  }

  word = wagers.choose(@street, @history, @computer_targets, @computer_wagers, temper) else return
  @wager(word) catch _ { panic("a chosen wager is allowed") }
}

// A word earns 1 point for each turn that ends with it on the street, and 3 for the twelfth.
pub spec fn earned(word: Str, street: Street, moves: [Move]) -> Int {
  if moves.is_empty() { return 0 }
  prize = if moves.size == 12 { 3 } else { 1 }
  earlier = earned(word, street, moves[..moves.size - 1])
  if is_up(word, street, moves) { earlier + prize } else { earlier }
}

pub spec fn Game.total_earned(self, traveler: Traveler) -> Int {
  @targets(traveler).sum(word => earned(word, @street, @history.moves))
}

pub fn Game.points(self, word: Str) -> Int {
  claim result == earned(word, @street, @history.moves)

  var points = 0
  for turns in 1..=@history.moves.size {
    if @street.shows(@history.as_of(turns), word) {
      points += if turns == total_turns { last_turn_points } else { 1 }
    }
  }

  points
}

pub fn Game.score(self, traveler: Traveler) -> Int {
  claim result == @total_earned(traveler)

  @targets(traveler).sum(word => @points(word))
}

// To the words' points, a wager adds 2 if the opponent wants its word, and otherwise takes 2 away.
pub spec fn Game.earned_in_all(self, traveler: Traveler) -> Int {
  wanted = @targets(traveler.opponent())
  right = @wagers(traveler).count(wager => wanted.has(wager.word))
  wrong = @wagers(traveler).size - right
  @total_earned(traveler) + 2 * right - 2 * wrong
}

pub fn Game.payoff(self, traveler: Traveler, wager: Wager) -> Int {
  if @targets(traveler.opponent()).has(wager.word) { stake } else { -stake }
}

pub fn Game.final_score(self, traveler: Traveler) -> Int {
  claim result == @earned_in_all(traveler)

  @score(traveler) + @wagers(traveler).sum(wager => @payoff(traveler, wager))
}

// Returns none for a tie.
pub fn Game.leader(self) -> Traveler? {
  claim every traveler: Traveler {
    (result == traveler) == (@earned_in_all(traveler) > @earned_in_all(traveler.opponent()))
  }

  lead = @final_score(:human) - @final_score(:computer)
  if lead > 0 { :human } else if lead < 0 { :computer } else { none }
}

// A move for the traveler whose turn it is, from just what that traveler knows.
pub fn Game.suggest(self, temper: Temper) -> Move {
  require not @is_over()

  // The computer never peeks: its move is a pure function of values that hold no secret of the
  // human's.
  claim if @next_traveler() == :computer {
    result == search.best_move(@street, @history, @computer_targets, temper)
  }

  claim rules.allows(@history, result)

  search.best_move(@street, @history, @targets(@next_traveler()), temper)
}
