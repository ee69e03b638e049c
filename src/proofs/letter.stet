// Lemmas about the text that pieces make.
part of letter

proof fn has_each_piece(pieces: [Piece]) {
  claim every piece in pieces { text_of(pieces).contains(piece.text.bytes) }

  if pieces.last() is some(last) {
    earlier = pieces[..pieces.size - 1]
    has_each_piece(earlier)
    prove text_of(pieces) == text_of(earlier) + last.gap.bytes + last.text.bytes
  }
}
