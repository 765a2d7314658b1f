// A made-up problem, with one of nearly everything.
mate in 2
intended Qh5
all {
  Qh5 all {
    Kg8 all { Qf7 mate  Qe8 mate }
    g6 some { Qxh7 mate }
  }
  Nf7 all {
    Kg8 all { Nh6 some {} }
    Rxf7 some { Qe8 mate }
  }
  Re1 some {
    h6 all { Re8 some {} }
  }
  Qg6 stalemate
}
