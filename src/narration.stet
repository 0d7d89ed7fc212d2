// What the game says to the player. A function that needs no secret takes the street and the
// history, and not the game, so that it has none to give away.
import ./command
import ./deal { targets_each }
import ./drawing
import ./game { Game, last_turn_points }
import ./guess
import ./manners
import ./ripples { Ripple, Step }
import ./rules { Refusal }
import ./street { Street }
import ./timeline { Era, Move, Timeline, Traveler, changes_per_era, total_turns, traveler_on }
import ./wagers { Wager, stake, wagers_each }

const rounds = total_turns / 2

// The computer keeps weaker suspicions to itself.
const percent_worth_saying = 45

pub const help: Text = """
  You and Dr. Quill each secretly want {targets_each} of the words in the shop windows to
  appear on a sign. Take turns to visit an era and change its spelling. All the
  changes then replay from oldest to newest, so yours can feed or cancel hers.

  - After every turn, yours or hers, each of your words that's up earns 1 point.
    After the last turn it earns {last_turn_points}. There are {rounds} rounds.
  - A vowel (AEIOU) becomes a vowel, and a consonant a consonant.
  - The two letters of a change are watched, and off limits, on the next turn.
  - An era holds {changes_per_era} changes, which replay in the order that they were left.
  - Wager that she wants a word, before it's ever up: +{stake} at the end if right, -{stake}
    if wrong. You get one a round, and {wagers_each} in all. She wagers on yours too, unseen.

    tudor O to A before T    leave a change. In short: t o a before t
                             Also: after T, at start, at end, or just O to A
    try tudor O to A         see what a change would do, without playing it
    wager FAWN               bet that she wants FAWN, and still take your turn
    clues                    see which words each change of hers brought nearer
    history                  see every change, and how each era spells the signs
    street, hint, help, quit
  """

table name(traveler: Traveler) -> Str {
  :human    => "You"
  :computer => "Dr. Quill"
}

pub fn picture(street: Street, history: Timeline) -> Text {
  "\n{drawing.street_picture(street, history)}\n"
}

// How one of the player's words stands, as in "BARN (from BERN)".
fn standing(street: Street, history: Timeline, word: Str) -> Text {
  if street.shows(history, word) { return "{word} (it's up!)" }
  "{word} (from {street.nearest(history, word).utf8_lossy()})"
}

// What the player needs to know to take a turn.
pub fn briefing(
  street: Street,
  history: Timeline,
  targets: [Text],
  made: [Wager],
  score: Int,
) -> Text {
  wanted = targets.map(word => standing(street, history, word))
  rooms = Era.all.map(era => "{era.title} {history.room(era)}")
  watched = rules.watched_letters(history).map(letter => "{Char(letter)}")
  var text = """
    Round {history.round()} of {rounds}. You have {score.with_noun("point", "points")}.
    You want {wanted.join(", ")}.
    """
  if not made.is_empty() {
    text += "\nYour wagers: {made.map(wager => wager.word).join(", ")}."
  }

  text += "\nRoom, oldest first: {rooms.join(", ")}."
  if not watched.is_empty() { text += " Watched: {watched.join(" and ")}." }
  text
}

pub fn refusal(reason: Refusal) -> Text {
  match reason {
    :same_letter => "That's the same letter. Pick a different one for it to become."
    :vowel_and_consonant => "That would never catch on. Vowels (AEIOU) only trade with vowels."
    :watched(letter) => "The scribes are watching {Char(letter)} this turn. Try another letter."
    :era_is_full(era) => "The {era.title} era is full. Visit another."
  }
}

pub fn wager_sealed(word: Str) -> Text { "Your wager on {word} is sealed." }

pub fn wager_refusal(word: Str, reason: wagers.Refusal) -> Text {
  match reason {
    :not_in_windows => "Name one word from the shop windows."
    :own_word => "{word} is one of your own words."
    :same_word => "You have already wagered on {word}."
    :closed => "Too late: {word} has been on a sign."
    :none_left => "You have made all {wagers_each} of your wagers."
    :same_round => "You have already wagered this round."
  }
}

pub fn hint(move: Move) -> Text { "The fern whispers: {command.line_for(move)}" }

// The move that was just played, its ripples, and the street that it left.
pub fn last_turn(street: Street, history: Timeline) -> Text {
  turn = history.moves.size - 1
  Move { era, change } = history.moves[turn]
  var text = "{name(traveler_on(turn))} visited the {era.title} era, in {era.year}. {era.scene}.\n"
  text += "Suddenly {change.describe()}.\n"
  for Ripple { effect, move } in ripples.of_last_turn(street.original(), history) {
    text += "That {effect.name} a {move.era.title} change: {move.change.describe()}.\n"
  }

  text + picture(street, history)
}

// Indented lines, with a few items on each.
fn in_rows(items: [Text], per_row: Size) -> Text {
  items.chunks(per_row).map(row => "    {row.join("  /  ")}\n").join("")
}

fn step_report(step: Step) -> Text {
  heading = "  {name(traveler_on(step.turn))}: {step.move.change.describe()}"
  respelled = step.respellings().map(((before, after)) => "{before} > {after}")
  if respelled.is_empty() {
    "{heading}, but there are none.\n"
  } else {
    "{heading}.\n{in_rows(respelled, 4)}"
  }
}

// Each era's changes, and then the spelling that a new change there would work on.
pub fn chronicle(street: Street, history: Timeline) -> Text {
  steps = ripples.steps(street.original(), history)
  var signs = street.shops.map(shop => copy shop.original.bytes), text = ""
  for era in Era.all {
    text += "\n{era.title} era, {era.year}\n"
    for step in steps.filter(step => step.move.era == era) { text += step_report(step) }
    signs = signs.map(sign => history.replay_era(era, sign))
    text += "  The era ends with:\n{in_rows(signs.map(sign => sign.utf8_lossy()), 3)}"
  }

  manners.masked(text)
}

// The words that each of the computer's changes brought nearer, other than the player's own.
pub fn clues(street: Street, history: Timeline, targets: [Text]) -> Text {
  var lines = List<Text>()
  for at, nearer in guess.brought_nearer(:computer, street, history) {
    marked = nearer
      .filter(word => not targets.has(word))
      .map(word => if wagers.is_closed(word, street, history) { "{word} (too late)" } else { word })
    listed = if marked.is_empty() { "nothing" } else { marked.join(", ") }
    lines.push("Round {at + 1}: {listed}")
  }

  if lines.is_empty() { "Dr. Quill has left no clues yet." } else { lines.join("\n") }
}

pub fn suspicions(street: Street, history: Timeline) -> Text {
  likely = guess.suspects(:human, street, history)
    .filter(suspect => suspect.percent >= percent_worth_saying)
    .sorted_by(suspect => -suspect.percent)
  if likely.is_empty() { return "Dr. Quill can't tell what you're after." }
  named = likely.first_items(targets_each).map(suspect => "{suspect.word} ({suspect.percent}%)")
  "Dr. Quill suspects that you want {named.join(", ")}."
}

fn reveal_hand(game: Game, traveler: Traveler) -> Text {
  hand = game.targets(traveler).map(word => "{word} ({game.points(word)})").join(", ")
  "{name(traveler)} wanted {hand}: {game.score(traveler).with_noun("point", "points")}."
}

fn reveal_wagers(game: Game, traveler: Traveler) -> Text {
  settled = game.wagers(traveler).map(wager => {
    payoff = game.payoff(traveler, wager)
    sign = if payoff > 0 { "+" } else { "" }
    "{wager.word} ({sign}{payoff})"
  })

  if settled.is_empty() { return "{name(traveler)} made no wagers." }
  "{name(traveler)} wagered on {settled.join(", ")}."
}

pub fn ending(game: Game) -> Text {
  verdict = match game.leader() {
    some(:human) => "You win! Everyone agrees that it has always been spelled that way."
    some(:computer) => "Dr. Quill wins, and corrects your spelling on the way out."
    none => "It's a draw. The sign painters would like a word with you both."
  }

  """
    The ink is dry.
    {reveal_hand(game, :human)}
    {reveal_hand(game, :computer)}
    {reveal_wagers(game, :human)}
    {reveal_wagers(game, :computer)}
    In all: you {game.final_score(:human)}, Dr. Quill {game.final_score(:computer)}.
    {verdict}
    """
}
