// How hard the computer plays, as `--rival` chooses.
//
// `spite` is how much spoiling an opponent's word is worth, as a percentage of making one's own.
// `percent_worth_wagering` is how sure it has to be that the player wants a word, to wager on it.
pub table Temper | spite: Int | percent_worth_wagering: Int {
  gentle         | 25         | 60
  keen           | 100        | 50
}
