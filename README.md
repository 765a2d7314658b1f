# Solution tree auditor

A library and a command that audit a chess problem's move tree. They say whether the problem is
sound, classify each first move, and list the duals. Whatever an unexplored branch could change is
withheld, and that branch is named. Moves are just labels, so they know no chess rules.

## The command

    stet build src/command/main.stet -o tmp/audit
    tmp/audit examples/two-mover.txt

With no file, or with `-`, it reads standard input. That example is:

```text
// A made-up problem, with one of nearly everything.
mate in 2
intended Qh5
all {
  Qh5 all {
    Kg8 all { Qf7 mate  Qe8 mate }
    g6 some { Qxh7 mate }
  }
  Nf7 all {
    Kg8 all { Nh6 some {} }
    Rxf7 some { Qe8 mate }
  }
  Re1 some {
    h6 all { Re8 some {} }
  }
  Qg6 stalemate
}
```

and its report is:

```text
Verdict: sound

First moves:
  Qh5 (intended): key
  Nf7: try, refuted by Kg8
  Re1: withheld (try or failure), refuted by h6
    unexplored: Black's moves after 1.Re1
  Qg6: failure, stalemate

Duals, and perhaps more:
  after 1.Qh5 Kg8: Qf7, Qe8
  unexplored: White's moves after 1.Qh5 g6
```

A label is printed in quotes if it's empty or has a space, a comma, a quote or an invisible
character in it, as in `"Kg8,Kh8"` and `"K\u{200b}"`.

The exit code is 0 for sound, 1 for unsound, 3 for a withheld verdict, and 2 for an error.

| Class | A first move that |
|-|-|
| key | is the intended one, and forces mate in time against every defense |
| cook | does so too, but isn't the intended one |
| try | is defeated by exactly one defense |
| failure | is defeated by several defenses, or stalemates |

A problem is sound if it has its key and no cook. A dual, which is a choice of winning White moves
later in the intended solution, doesn't make it unsound. NOTES.md has the finer points.

## The tree format

A file is `mate in N`, then `intended MOVE`, and then the starting position. Each move is a label
followed by the position that it leads to, and a position is one of:

| Position | Meaning |
|-|-|
| `mate` | The side to move is mated. |
| `stalemate` | The side to move is stalemated. |
| `all { moves }` | These are all the legal moves. There has to be at least one. |
| `some { moves }` | It's neither mate nor stalemate, and there may be other moves. `some {}` is wholly unexplored. |

The file is UTF-8, and its layout is free: any Unicode space separates words, even a no-break one. A
label is any word without braces, and can't appear twice in one position. The intended move has to
be listed. A word that begins with `//` starts a comment, which ends at the next line break. That's
LF, CR, a vertical tab, a form feed, U+0085, U+2028 or U+2029.

A line of play may have up to 4,000 half-moves, so that it fits on the stack. That holds for a tree
that's built through the library too, where `Position.complete` and `Position.partial` fail with
`line_too_long`. Memory grows with the tree, and time with the tree and the report: two million
moves take about a second and under 1 GB. The report names each gap and dual by its whole line, so a
deep tree's can be thousands of times larger than its file.

## The library

Add it to your project with `stet add PATH chess/auditor`. It does no input or output, and needs no
grants. Read a `Problem` with `parse`, or build one, and pass it to `audit`. `render` words the
result, and `write_report` does so in pieces, for a report that may be too large to hold.
auditor.stet lists all that's public.

```stet
import chess/auditor { Move, Position, Problem }

fn main() {
  start = Position.partial([
    Move { label: "Qh5", after: Position.partial([]) },
    Move { label: "Ra8", after: Position.mate() },
  ])

  match auditor.audit(Problem.new(2, start, "Qh5")).soundness {
    :sound => Console.print("sound")
    :unsound => Console.print("unsound") // Ra8 cooks it, whatever becomes of Qh5.
    :withheld(gaps) => for gap in gaps { Console.print("explore {gap.line.labels()}") }
  }
}
```

An `Audit` also has `first_moves`, each with its class and refutations, and `duals`. An empty
`duals.proven` means that there are none only if `duals.gaps` is empty too.

## What's proved, and what's tested

These are proved of what `audit` returns, for every tree and every way of filling its gaps.
A branch *could change* an answer if two fillings that differ only there give different answers.
The claims are at the top of `audit` in src/audit.stet, which the public `audit` just calls, and
src/games.stet defines the game.

- A verdict of sound or unsound is right, however the gaps are filled. It's withheld only if one
  filling makes the problem sound and another makes it unsound.
- Every listed first move is reported. The classes that are given as possible for it are exactly
  those that some filling gives it, and its class is withheld only if there are several.
- A withheld verdict or class names every branch that could change it and no other, and so names at
  least one. Each comes with the side whose moves are missing.
- A move's refutations are exactly the listed defenses that defeat it in every filling. A settled
  try has one, and no other defense defeats it, listed or not.
- A move is given in a dual exactly if it's part of that dual in every filling. The duals name every
  branch that could change them and no other. If they name none, no filling has another dual.
- `is_intended`, `forces_mate` and `may_have_other_first_moves` are right.

It's also proved that the constructors in src/tree.stet refuse a repeated move, an empty `all` list,
a line that's too long and an intended move that isn't listed, and keep any other tree as it's
given.

The proofs begin at a `Problem` and end at an `Audit`, and are about calls that return. The tree's
marks are taken on trust. These are only tested:

- The order of the branches, classes, refutations and duals in an `Audit`, and that none is given
  twice. The whole `Audit` is compared with a brute-force model's, on 2,000 small trees and on
  hundreds that reach a mate in 16 and 12 moves in a position. Those have at most four gaps.
- Reading the format. Drawn trees are written with odd labels, spaces and comments, and have to read
  back the same. They have to be refused if they're cut short or have a flaw put in, and an error
  has to point at a wrong mark. Every Unicode space and line break is tried.
- Wording the report, and the exit codes. Drawn trees go from their text through the command, and
  all that it prints is compared with what the model says. With too many gaps for the model, it's
  compared with what the `Audit` says. Drawn labels have to be readable wherever they're printed.
- The public module, auditor.stet. The command uses nothing else, and the example above is run in a
  project of its own.
- That a line of 4,000 half-moves fits on the stack, that millions of moves take seconds, and that
  memory is in proportion to the tree, however large its report is.
