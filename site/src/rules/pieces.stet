// Carries the clerk's work over to the draw for a corrected lot.
import ./draw { Drawn, Pick, all_differ }
import ./faults { Entry }

pub data Piece { pick: Pick, entry: Entry }

// Even a note, or a reading that counts for nothing now, is work that mustn't be lost.
pub fn Piece.is_worked(self) -> Bool { @entry != Entry {} }

// The pieces that had been worked on in `was` take the order that they had there, ahead of the
// rest.
pub fn as_drawn(pieces: [Piece], was: Drawn) -> List<Piece> {
  claim is_permutation(result, pieces)

  order = Set.of(was.worked)
  pieces.sorted_by(piece => order.position(piece.pick) else order.size)
}

// The pieces that were `worked` on, and then blank ones, until there are as many as `drawn` has.
pub fn laid_out(worked: [Piece], drawn: [Pick]) -> List<Piece> {
  proved require every piece in worked { piece.is_worked() }
  proved require all_differ(drawn)
  claim result.filter(piece => piece.is_worked()) == worked and result.size >= drawn.size
  claim every piece in result { worked.has(piece) or drawn.has(piece.pick) }
  claim if worked.all_distinct(piece => piece.pick) { result.all_distinct(piece => piece.pick) }

  // No blank piece is asked for while one that was worked on could take its place.
  claim every at, piece in result { piece.is_worked() == (at < worked.size) }

  taken = Set.of(worked.map(piece => piece.pick))
  fresh = drawn.filter(pick => not taken.has(pick))[..max(drawn.size - worked.size, 0)]
  blank = fresh.map(pick => Piece { pick, entry: Entry {} })
  prove blank.all_distinct(piece => piece.pick)
  prove every piece in blank {
    every other in worked { other.pick != piece.pick }
  }

  worked + blank
}
