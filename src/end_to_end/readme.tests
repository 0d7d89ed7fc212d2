// The examples in README.md. Change them together.
import server/scenarios
import ./session { play }

with scenarios

test "the example in README.md is what's printed" {
  expect play("--seed 12 --rival keen", ["tudor O to A before S"]).output.contains("""
    .====== florist =======.  .====== chandler ======.  .===== locksmith ======.
    |    MIND THE FERN     |  |    MAST AND SAIL     |  |    LAST DOOR KEY     |
    |----------------------|  |----------------------|  |-----^----------------|
    |__ fork  pond  wand __|  |__ raft  salt  wasp __|  |___ den  hen  moss ___|
    """)
}
