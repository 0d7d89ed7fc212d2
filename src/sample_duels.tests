// Whole duels that several tests replay, each in full or just as far as it needs.
import ./temper { Temper }

pub data SampleDuel { seed: u32, rival: Temper = :gentle, lines: List<Text> }

pub fn SampleDuel.options(self) -> Text {
  if @rival == :gentle { "--seed {@seed}" } else { "--seed {@seed} --rival {@rival.name}" }
}

// My moves in the first rounds, without the wagers and questions between them.
pub fn SampleDuel.first_moves(self, rounds: Size) -> List<Text> {
  @lines.filter(line => not line.starts_with("wager") and line != "clues").first_items(rounds)
}

// No sign has a Q, so each of my moves is a pass.
pub const passed_throughout = SampleDuel {
  seed: 12,
  lines: [
    "wager FORK",
    "roman Q to X before Q",
    "wager POND",
    "roman Q to X before Q",
    "wager WAND",
    "wager SALT",
    "roman Q to X before Q",
    "wager SALT",
    "norman Q to X before Q",
    "norman Q to X before Q",
    "norman Q to X before Q",
  ],
}

pub const won_on_wagers = SampleDuel {
  seed: 1,
  lines: [
    "victorian R to P",
    "wager YAK",
    "victorian C to N before A",
    "tudor H to C before E",
    "wager VEST",
    "norman R to P at end",
    "norman B to N before A",
    "clues",
    "roman A to U",
  ],
}

pub const lost_on_wagers = SampleDuel {
  seed: 32,
  rival: :keen,
  lines: [
    "victorian A to E",
    "victorian E to I before E",
    "tudor N to H",
    "norman A to E at end",
    "norman M to G",
    "roman N to C",
  ],
}

pub const drawn_on_wagers = SampleDuel {
  seed: 4,
  lines: [
    "victorian B to R before A",
    "wager BULL",
    "victorian B to R before U",
    "wager CANE",
    "tudor U to A",
    "wager RING",
    "norman D to G after N",
    "norman M to K before I",
    "roman F to W before I",
  ],
}

// My first move makes her suspect LAVA, which is a word of her own.
pub const won_after_a_false_lead = SampleDuel {
  seed: 71,
  rival: :keen,
  lines: [
    "victorian S to L at start",
    "victorian L to N",
    "wager FEET",
    "norman T to L",
    "wager FEZ",
    "norman O to E",
    "norman E to O",
    "clues",
    "roman N to K",
  ],
}

pub const won_by_bluffing = SampleDuel {
  seed: 92,
  rival: :keen,
  lines: [
    "roman L to Z",
    "wager MIST",
    "victorian T to C at start",
    "roman D to M after A",
    "wager LOVE",
    "tudor E to O",
    "wager PAW",
    "norman F to C before E",
    "norman H to B before A",
  ],
}

pub const all: List<SampleDuel> = [
  passed_throughout,
  won_on_wagers,
  lost_on_wagers,
  drawn_on_wagers,
  won_after_a_false_lead,
  won_by_bluffing,
]
