// Rows for a panel's list of facts.
import ../rules/form { Form }
import ../rules/matrix { Matrix }
import ../text/notation
import ./matrix_box { MatrixBox }

pub view Outcome(name: Str, reduced: Form, note: Str) {
  <dt>"{name} reduces to"</dt>
  <dd class="outcome">
    <span>{notation.triple(reduced)}</span>
    <small class="muted">{note}</small>
  </dd>
}

pub view MatrixFact(label: Str, matrix: Matrix) {
  <dt>{label}</dt>
  <dd id="matrix">
    <MatrixBox matrix={matrix}/>
    <small class="muted">"det = {matrix.determinant()}"</small>
  </dd>
}
