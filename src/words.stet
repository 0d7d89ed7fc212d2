// The words that a traveler may want, and how far a text is from showing one.
import ./spelling { is_vowel }

const word_list = """
  ANT APE ARK AXE BAT BEE BIB BOG BUG BUN CAT COD COW CUB DEN DOG EAR EEL EGG ELF ELK EMU EWE FEZ
  FIB FIG FLY FOG FOX FUN GEM GNU GOO GUM HAM HAT HAY HEN HOG HUG HUT ICE IMP INK IVY JAM JIG JOY
  JUG KEG KEY LEG LOG MAP MOP MUD MUG NAP NUN NUT OAF OAK OWL PAW PEA PIE PIG PUG PUN RAM RAT RUG
  RUM SKY SPY SUN TEA TOE TOY TUB URN WAX WEB WIG YAK YAM ZOO
  BARD BARN BATH BEAK BEAN BEAR BEEF BELL BIRD BLOB BOAR BOAT BONE BOOT BULL BURP CAKE CALF CANE
  CARP CAVE CHIN CLAM CLAW CLOG COAL COIN COLT CORK CORN CRAB CROW DAFT DAWN DEER DODO DOOM DOVE
  DRUM DUCK DUKE DUSK DUST FANG FATE FAWN FEET FERN FIRE FISH FLEA FOAL FOOL FOOT FORK FORT FROG
  GERM GLUE GNAT GOAT GOLD GONG GOWN GRUB GULL HARE HARP HAWK HERO HIVE HONK HOOF HOOT HORN HOWL
  JEST JINX JOKE KELP KILT KING KISS KITE KNEE LAMB LARD LARK LAVA LEEK LIME LION LOAF LOOT LORD
  LOVE LUCK LUTE MAZE MEAD MICE MILK MINK MIST MOAT MOLE MONK MOON MOSS MOTH MULE NEST NEWT NOSE
  OGRE OINK OMEN OOZE PEAR PEST PLOT PLUM POET POND PONY PORK PUMA PURR RAFT RAIN RICE RING ROAR
  ROBE ROOK RUIN RUNE RUST SAGA SALT SEAL SHIP SLUG SNOB SNOW SOAP SOCK SOFA SOOT SOUP STAG STAR
  STEW SWAN TAIL TENT TIME TOAD TOGA TOMB TUBA TUNA TUSK TWIG VEST VOLE WAND WART WASP WIFE WINE
  WINK WISH WOLF WOOL WORM WREN YARN YAWN YETI YOLK
  """

pub const lexicon: List<Text> = word_list.words().map(word => Text(word))

// Whether `word` is one of the text's whole words.
pub fn shows(text: [u8], word: Str) -> Bool {
  claim result == text.parts(' ').has(word.bytes)

  text.split(' ').any(shown => shown == word.bytes)
}

// How many letters differ, or none if no changes could turn the one word into the other.
pub spec fn letters_apart(shown: [u8], word: Str) -> Int? {
  if shown.size != word.size { return none }
  if any at in 0..shown.size { is_vowel(shown[at]) != is_vowel(word[at]) } { return none }
  range_list(0, shown.size).count(at => shown[at] != word[at])
}

fn differences(shown: [u8], word: Str) -> Size? {
  claim result == letters_apart(shown, word)
  claim (result == 0) == (shown == word.bytes)

  if shown.size != word.size { return none }
  var count: Size = 0
  for at, letter in shown {
    if is_vowel(letter) != is_vowel(word[at]) { return none }
    if letter != word[at] { count += 1 }
  }

  count
}

// The fewest letters that have to change before the text shows `word`, or none if it never could.
pub fn distance(text: [u8], word: Str) -> Size? {
  claim if text.parts(' ').has(word.bytes) { result == 0 }
  claim if result is some(fewest) {
    any shown in text.parts(' ') { letters_apart(shown, word) == fewest }
  }

  claim every shown in text.parts(' ') {
    if letters_apart(shown, word) is some(count) { result is some(fewest) and fewest <= count }
  }

  counts = text.split(' ').filter_map(shown => differences(shown, word))
  prove every shown in text.parts(' ') {
    if differences(shown, word) is some(count) { counts.has(count) }
  }

  counts.min()
}

// The text's first word that's fewest letters from `word`.
pub fn nearest(text: [u8], word: Str) -> List<u8>? {
  claim if result is some(shown) {
    text.parts(' ').has(shown) and letters_apart(shown, word) == distance(text, word)
  }

  fewest = try distance(text, word)
  text.split(' ').first_where(shown => differences(shown, word) == fewest)
}

// How far the street's text is from each of its rumors.
pub fn distances(text: [u8], rumors: [Text]) -> List<Size> {
  rumors.map(rumor => distance(text, rumor) else panic("a rumor never goes out of reach"))
}
