// Audits a chess problem's move tree. This module is all that other projects see of the library.
pub module

import scan
import ./src/audit as auditing
import ./src/duals
import ./src/first_moves
import ./src/forcing
import ./src/lines
import ./src/notation
import ./src/report
import ./src/tree

// A problem and its move tree.
pub type Problem = tree.Problem
pub type MateIn = tree.MateIn
pub type Position = tree.Position
pub type Mark = tree.Mark
pub type Move = tree.Move
pub type LineLength = tree.LineLength
pub type TreeError = tree.TreeError

// What an audit says.
pub type Audit = auditing.Audit
pub type Soundness = auditing.Soundness
pub type FirstMove = first_moves.FirstMove
pub type Classification = first_moves.Classification
pub type Class = first_moves.Class
pub type Answer = forcing.Answer
pub type Duals = duals.Duals
pub type Dual = duals.Dual
pub type Gap = forcing.Gap
pub type Line = lines.Line
pub type Side = forcing.Side

// Reads a problem in the format that README.md describes.
pub fn parse(text: Str) -> Problem fails scan.ParseError { notation.parse(text) }

// Says all that the problem's tree settles, and withholds the rest.
pub fn audit(problem: Problem) -> Audit { auditing.audit(problem) }

// Words an audit for an editor.
pub fn render(found: Audit) -> Text { report.render(found) }

// Passes the same text to `add` in pieces, for a report that may be too large to hold.
pub fn write_report<E>(found: Audit, add: fn(Str) fails E) fails E { report.write(found, add) }
