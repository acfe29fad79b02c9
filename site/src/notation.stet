// Draws symbols, factors and equations as they'd be printed.
import ./tex

pub view Symbol(source: Str) {
  <span class="symbol">
    for i, piece in tex.pieces(source) key i {
      match piece.level {
        :base => "{piece.text}"
        :sub => <sub>{piece.text}</sub>
        :sup => <sup>{piece.text}</sup>
      }
    }
  </span>
}
