// The example in README.md. Change the two together.
import server/scenarios
import ./session { play }

with scenarios

test "the first game in README.md runs as shown" {
  game = play("--seed 12", ["tudor M to W before A", "tudor T to P after S"])
  expect game.output.contains("""
    .====== florist =======.  .====== chandler ======.  .===== locksmith ======.
    |    MIND THE FERN     |  |    MAST AND SAIL     |  |    LOST DOOR KEY     |
    |----------------------|  |----------------------|  |----------------------|
    |__ fork  pond  wand __|  |__ raft  salt  wasp __|  |___ den  hen  moss ___|

    .======== pub =========.  .======== bank ========.  .======= cinema =======.
    |     THE MAD HARE     |  |    LEND AND SAVE     |  |    LATE FILM NOW     |
    |----------------------|  |----------------------|  |----------------------|
    |___ cane  mop  wax ___|  |__ cake  ink  lard ___|  |___ kilt  paw  toy ___|

    Round 1 of 6. You have 0 points.
    You want CAKE (from SAVE), PAW (from NOW), WASP (from MAST).
    Room, oldest first: Roman 3, Norman 3, Tudor 3, Victorian 3.
    Your move?
    """)
  expect game.replies[0] == """
    You visited the Tudor era, in 1540. A printer drops his type.
    Suddenly every M before A becomes W.

    .====== florist =======.  .====== chandler ======.  .===== locksmith ======.
    |    MIND THE FERN     |  |    WAST AND SAIL     |  |    LOST DOOR KEY     |
    |----------------------|  |----^-----------------|  |----------------------|
    |__ fork  pond  wand __|  |__ raft  salt  wasp __|  |___ den  hen  moss ___|

    .======== pub =========.  .======== bank ========.  .======= cinema =======.
    |     THE WAD HARE     |  |    LEND AND SAVE     |  |    LATE FILM NOW     |
    |---------^------------|  |----------------------|  |----------------------|
    |___ cane  mop  wax ___|  |__ cake  ink  lard ___|  |___ kilt  paw  toy ___|

    Dr. Quill suspects that you want WASP (47%), WAX (47%).
    Dr. Quill visited the Victorian era, in 1870. A telegraph key sticks.
    Suddenly every D after A becomes X.

    .====== florist =======.  .====== chandler ======.  .===== locksmith ======.
    |    MIND THE FERN     |  |    WAST AND SAIL     |  |    LOST DOOR KEY     |
    |----------------------|  |----------------------|  |----------------------|
    |__ fork  pond  wand __|  |__ raft  salt  wasp __|  |___ den  hen  moss ___|

    .======== pub =========.  .======== bank ========.  .======= cinema =======.
    |     THE WAX HARE     |  |    LEND AND SAVE     |  |    LATE FILM NOW     |
    |-----------^----------|  |----------------------|  |----------------------|
    |___ cane  mop  wax ___|  |__ cake  ink  lard ___|  |___ kilt  paw  toy ___|

    Round 2 of 6. You have 0 points.
    You want CAKE (from SAVE), PAW (from NOW), WASP (from WAST).
    Room, oldest first: Roman 3, Norman 3, Tudor 2, Victorian 2. Watched: D and X.
    """
  expect game.replies[1].contains("""
    Dr. Quill suspects that you want WASP (90%).
    Dr. Quill visited the Norman era, in 1086. A Domesday clerk nods off.
    Suddenly every S before T becomes F.
    That cancels a Tudor change: every T after S becomes P.
    """)
  expect game.replies[1].contains("Round 3 of 6. You have 1 point.")
}
