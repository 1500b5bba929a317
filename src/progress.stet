// Before each round, a search passes one of these to `may_go_on`, and stops if that returns false.
import ./effort { Effort }
import ./packing { Stock }

pub data Progress {
  area: Int,          // the smallest that's asked for, and isn't yet ruled out
  effort: Effort,     // what the last round took
  stock: read Stock,  // the trays below --min-area that have been found
}
