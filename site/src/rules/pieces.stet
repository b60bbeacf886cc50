// Carries the clerk's work over to the draw for a corrected lot.
import ./draw { Drawn, Lot, Pick, all_differ }
import ./faults { Entry }

pub data Piece { pick: Pick, entry: Entry }

// Even a note, or a reading that counts for nothing now, is work that mustn't be lost.
pub fn Piece.is_worked(self) -> Bool { @entry != Entry {} }

// The pieces that had been worked on in `was` take the order that they had there, ahead of the
// rest.
pub fn as_drawn(pieces: [Piece], was: Drawn) -> List<Piece> {
  order = Set.of(was.worked)
  pieces.sorted_by(piece => order.position(piece.pick) else order.size)
}

// As many of the lot's pieces as `drawn` has, starting with those that were `worked` on. After
// them come the worked ones that are left over, and any that the lot doesn't have.
pub fn laid_out(worked: [Piece], drawn: [Pick], lot: Lot) -> List<Piece> {
  inside = worked.filter(piece => lot.has(piece.pick))
  outside = worked.filter(piece => not lot.has(piece.pick))
  taken = Set.of(worked.map(piece => piece.pick))
  fresh = drawn.filter(pick => not taken.has(pick))[..max(drawn.size - inside.size, 0)]
  inside + fresh.map(pick => Piece { pick, entry: Entry {} }) + outside
}
