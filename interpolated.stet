// Parses quoted, raw and multi-line string literals with embedded expressions, and maps every
// decoded character back to the source text that produced it.

pub module

import ./parsing/piece
import ./parsing/span

pub type Span = span.Span
pub type Piece = piece.Piece
pub type Character = piece.Character
