import ../rules/equivalence { Verdict, compare }
import ../rules/form { Form }
import ../rules/reduction { Reduction }
import ../state/study
import ../text/link { opening_f, opening_g }
import ../text/notation
import ./facts { MatrixFact, Outcome }
import ./pair_inputs { Example, PairInputs }

const examples: List<Example> = [
  Example { label: "Same class", f: opening_f, g: opening_g },
  Example { label: "Mirror images", f: Form { a: 4, b: 11, c: 9 }, g: Form { a: 4, b: -11, c: 9 } },
  Example { label: "Opposite walls", f: Form { a: 2, b: -2, c: 3 }, g: Form { a: 2, b: 2, c: 3 } },
  Example {
    label: "Two classes of −20",
    f: Form { a: 9, b: 14, c: 6 },
    g: Form { a: 7, b: -22, c: 18 },
  },
]

pub view ComparePanel() {
  <PairInputs examples={examples}/>
  if (study.f, study.g) is (some(f), some(g)) {
    <Comparison f={f} g={g}/>
  }
}

view Comparison(f: Reduction, g: Reduction) {
  live verdict = compare(f.start, g.start)

  <section class="card stack" aria-label="Comparison">
    <h2 id="verdict" aria-live="polite">
      if @verdict is :equivalent(_) { "Equivalent" } else { "Not equivalent" }
    </h2>
    <dl class="facts">
      <Outcome name="f" reduced={f.end().form} note={discriminant_note(f)}/>
      <Outcome name="g" reduced={g.end().form} note={discriminant_note(g)}/>
      if @verdict is :equivalent(matrix) {
        <MatrixFact label="From f to g" matrix={matrix}/>
        <dt>"g equals"</dt>
        <dd id="substitution">{notation.substitution(matrix)}</dd>
      }
    </dl>
    <p id="reason" class="remark" class.golden={@verdict is :equivalent(_)}>{reason(@verdict)}</p>
  </section>
}

fn discriminant_note(reduction: Reduction) -> Text {
  "D = {notation.integer(reduction.end().form.discriminant())}"
}

fn reason(verdict: Verdict) -> Text {
  match verdict {
    :equivalent(_) =>
      "The reduced forms match. The matrix reduces f, and then undoes the reduction of g."
    :mirror_images =>
      "The reduced forms differ only in the sign of b. So f and g take the same values, but any "
        + "integer matrix that turns one into the other has determinant −1."
    :other_class =>
      "The discriminants match, but the reduced forms don't, and a class has only one reduced form."
    :other_discriminant =>
      "The discriminants differ, and no matrix of determinant 1 changes a discriminant."
  }
}
