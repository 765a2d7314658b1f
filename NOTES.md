# Notes

## Open questions about the spec
- **Can an unmarked position be a mate?** We say no. The tree marks its mates and stalemates, so
  any other position has a legal move, even if none is listed. An unmarked last move fails.
- **Does "not all listed" promise another move?** We say no: there may be more, or none. So a move
  with one refutation and an unfinished list of defenses may still be a try.
- **How far does the intended solution reach?** Only its first move is marked, so we take it to be
  that move, every defense, and every White move that still mates in time. A slower mate that's
  in time makes a dual, and so does a choice that follows a dual.
- **Are there duals if the intended move fails?** We say no, since there's no intended solution.
  So while that move is undecided, every dual is withheld.
- **May a very long line be refused?** The spec gives no limit. We refuse one of over 4,000
  half-moves, in text and in the library, even if most of it is beyond the stated number of moves.
- **May the report be shortened?** It names every gap and dual by its whole line, and a gap may be
  named for the verdict, a class and the duals. So a 1 MB file with a very long line can print
  3.5 GB. We print it all. It could instead number the lines, or leave out the moves that a line
  shares with the one above.
- **Must the intended move be listed?** We say yes, even if the first moves aren't all listed, since
  a mistyped label would turn the real key into a cook. So such a tree is refused even if it has a
  winning move. It could instead be audited with the intended move wholly unexplored.
- **Are labels that look alike the same move?** We say no. A Latin and a Cyrillic K are two moves,
  and the report prints both as they are, so one may seem to cook itself. It could instead refuse
  such a pair.

## Rules that must always hold
1. A problem is called sound only if my intended key forces mate in time against every defense,
   and no other first move does. Duals don't count against it.
2. No verdict, class or dual that I'm given can be overturned by exploring the tree further.
3. A gap that can't matter never blocks an answer. One proven cook settles unsoundness.
4. Whatever is withheld names every branch that could change it, and no other.
5. A move is called a try only if exactly one defense defeats it.
6. A tree that's cut short or contradicts itself is refused, and never audited.
7. No space or line break, of any kind, can hide a move or make one out of a comment.
8. Two different labels are never printed as the same characters, and none is printed invisibly.
9. Memory stays in proportion to the tree, however large the report is.

## Other rules
- A mate in fewer moves than stated is in time, for a key and for a cook.
- A stalemate of either side, or a mate of White, is a failure for White.
- A first move that stalemates isn't a try, since no defense defeats it.
- In a mate in 1, every reply defeats a move that doesn't mate. With only one reply, it's a try.
- An intended move that fails is classed like any other failing move, so it may be a try.
- Moves beyond the stated number have to be well formed and within the limit on a line's length, and
  are otherwise ignored.
- Labels are compared byte for byte, and mean nothing: `Qh7#` is a mate only if it's marked as one.
- An error's line number counts LF, CR LF and a lone CR, as editors do, and no other line break.
