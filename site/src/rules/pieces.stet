// Carries the clerk's work over to the draw for a corrected lot.
import ./draw { Drawn, Lot, Pick, all_differ }
import ./faults { Entry }

pub data Piece { pick: Pick, entry: Entry }

// Even a note, or a reading that counts for nothing now, is work that mustn't be lost.
pub fn Piece.is_worked(self) -> Bool { @entry != Entry {} }

// The pieces that had been worked on in `was` take the order that they had there, ahead of the
// rest.
pub fn as_drawn(pieces: [Piece], was: Drawn) -> List<Piece> {
  claim is_permutation(result, pieces)

  order = Set.of(was.worked)
  pieces.sorted_by(piece => order.position(piece.pick) else order.size)
}

// As many of the lot's pieces as `drawn` has, starting with those that were `worked` on. After
// them come the worked ones that are left over, and any that the lot doesn't have.
pub fn laid_out(worked: [Piece], drawn: [Pick], lot: Lot) -> List<Piece> {
  proved require every piece in worked { piece.is_worked() }
  proved require all_differ(drawn) and every pick in drawn { lot.has(pick) }
  claim is_permutation(result.filter(piece => piece.is_worked()), worked)
  claim result.size >= drawn.size and every at in 0..drawn.size { lot.has(result[at].pick) }

  claim if worked.all_distinct(piece => piece.pick) { result.all_distinct(piece => piece.pick) }

  // No blank piece is asked for while one of the lot's that was worked on could take its place.
  spec usable = worked.count(piece => lot.has(piece.pick))
  claim every at in 0..drawn.size { result[at].is_worked() == (at < usable) }

  inside = worked.filter(piece => lot.has(piece.pick))
  outside = worked.filter(piece => not lot.has(piece.pick))
  taken = Set.of(worked.map(piece => piece.pick))
  fresh = drawn.filter(pick => not taken.has(pick))[..max(drawn.size - inside.size, 0)]
  blank = fresh.map(pick => Piece { pick, entry: Entry {} })
  prove blank.all_distinct(piece => piece.pick)
  prove every piece in blank {
    every other in worked { other.pick != piece.pick }
  }

  prove if worked.all_distinct(piece => piece.pick) {
    (worked + blank).all_distinct(piece => piece.pick)
  }

  prove is_permutation(inside + blank + outside, worked + blank)
  proof permutation_distinct(inside + blank + outside, worked + blank, piece => piece.pick)
  inside + blank + outside
}
