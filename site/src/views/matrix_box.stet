import ../rules/matrix { Matrix }
import ../text/notation

pub view MatrixBox(matrix: Matrix) {
  live entries = matrix.entries().map(entry => notation.integer(entry))

  <span
    class="matrix math"
    role="img"
    aria-label="{@entries[..2].join(", ")}; {@entries[2..].join(", ")}"
  >
    for at, entry in @entries key at { <span>{entry}</span> }
  </span>
}
