# Notes

## Open questions
- **May a peripheral move to other pins during sleep?** The spec doesn't say. A board's wires are
  soldered, so here each signal keeps one pin, and each bank one voltage, in both configurations.
- **What may a pin that does change do on the way?** Pulls are set before functions, as the spec
  asks, so between the two writes it has its old function and its new pull. An input that loses its
  pull as it goes back to a peripheral floats for that moment. Nothing else may come in between.

## Rules that must always hold
1. No pin serves two functions, and every signal that I asked for gets a pin that can carry it.
2. All the pins in a bank agree on a voltage, which the bank supports and my devices accept.
3. A pin that is the same running and sleeping never twitches during the switch.
4. Levels and pulls are set before functions change, and a sequence ends in what I asked for.
5. If I'm told that some requests conflict, they really do.
6. A search that runs out of budget says so, and never calls my board impossible.
