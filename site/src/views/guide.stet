// Books differ in their conventions, so the page states its own.
pub view Guide() {
  <footer>
    <div>
      <h2>"The picture"</h2>
      <p>
        "The form (a, b, c) is drawn at its root τ = (−b + √D) / 2a, where D = b² − 4ac. Each tile "
        "is a copy of the golden one, the fundamental domain, under SL₂(ℤ). The six shades are the "
        "cosets of Γ(2), and the faint dots are the roots of forms equivalent to f."
      </p>
    </div>
    <div>
      <h2>"The moves"</h2>
      <p>
        "The shift Tᵏ replaces x by x + ky, and sends τ to τ − k. The flip S replaces (x, y) by "
        "(−y, x), and sends τ to −1/τ. Each multiplies the matrix on the right. If that has rows "
        "(p, q) and (r, s), the current form is f(px + qy, rx + sy). If τ is the current root, "
        "the starting root is (pτ + q) / (rτ + s)."
      </p>
    </div>
    <div>
      <h2>"The boundary"</h2>
      <p>
        "A form is reduced when |b| ≤ a ≤ c, with b ≥ 0 if |b| = a or a = c. So the golden tile "
        "keeps its solid edge, and leaves out the dashed one. Equivalence here is proper, by a "
        "matrix of determinant 1."
      </p>
    </div>
    <div>
      <h2>"Composition"</h2>
      <p>
        "Take two primitive forms of discriminant D, which reduce to (a, b, c) and (a′, b′, c′). "
        "Let m = (b + b′)/2 and e = gcd(a, a′, m). Their composite F is the (A, B, C) of "
        "discriminant D with A = aa′/e² and −A < B ≤ A, where B ≡ b modulo 2a/e, B ≡ b′ modulo "
        "2a′/e, and (m/e)B ≡ (bb′ + D)/(2e) modulo 2A. A value of one form times a value of the "
        "other is then a value of F. The product is F's reduced form."
      </p>
    </div>
    <div>
      <h2>"Order and genus"</h2>
      <p>
        "The product makes the primitive reduced forms a commutative group, the class group. Its "
        "identity is the principal form, which has a = 1, and negating b gives an inverse. A "
        "form's order is its least positive power that's in the principal class, and Cₙ is the "
        "cyclic group of size n. Two forms share a genus when one is the other times a square. "
        "Genera are numbered as they first appear, by a and then b, so the principal genus is 1."
      </p>
    </div>
    <div>
      <h2>"Getting around"</h2>
      <p>
        "In Reduce, click a tile to start from there. In Compare, a click places g. In Compose, "
        "an arrow points to a root that's out of view. Drag the picture sideways, and pinch or "
        "Ctrl-scroll to zoom. "
        <kbd>"←"</kbd>" and "<kbd>"→"</kbd>" step, and "<kbd>"P"</kbd>" plays. "
        "Or Tab to the picture, where the arrows move around and "
        <kbd>"Enter"</kbd>
        " picks a tile. "
        "If a tile or a button has replaced your forms or discriminant, the browser's Back undoes "
        "that, and Forward redoes it. The page's own Back only steps through the reduction. "
        "To share your forms, copy the page's address. In All reduced forms, Copy list copies the "
        "whole list as text. It writes a form and its mirror image once, as (3, ±2, 5), if both "
        "are reduced."
      </p>
    </div>
  </footer>
}
