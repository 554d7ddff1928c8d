import ../rules/classes { max_listed }
import ../rules/composition { Composition, Obstacle, obstacle, order }
import ../rules/form { Form }
import ../state/study
import ../text/link { opening_f, opening_g }
import ../text/notation
import ./facts { Outcome }
import ./identity { Identity }
import ./pair_inputs { Example, PairInputs }

const examples: List<Example> = [
  Example { label: "A square", f: opening_f, g: opening_g },
  Example { label: "Cyclic −56", f: Form { a: 3, b: 2, c: 5 }, g: Form { a: 3, b: 2, c: 5 } },
  Example { label: "Not cyclic −84", f: Form { a: 2, b: 2, c: 11 }, g: Form { a: 3, b: 0, c: 7 } },
  Example {
    label: "A large group",
    f: Form { a: 1783, b: 1753, c: 1794 },
    g: Form { a: 1776, b: 1771, c: 1810 },
  },
]

// These get clicked again and again, so they go above the fields, whose height changes.
pub view ComposeButtons() {
  <div class="row">
    <button disabled={study.composite is none} on.click={study.use_product()}>
      "Use product as f"
    </button>
    <button disabled={study.f is none} on.click={study.invert()}>"Inverse of f"</button>
  </div>
}

pub view ComposePanel() {
  <PairInputs examples={examples}/>
  if (study.f, study.g) is (some(f), some(g)) and obstacle(f.start, g.start) is some(why) {
    <p class="alert warning" role="alert">{objection(why, f.start, g.start)}</p>
  }
  if study.composition is some(made) {
    <Product made={made}/>
    <Identity made={made}/>
  }
}

view Product(made: Composition) {
  product = made.reduction.end().form

  <section class="card stack" aria-label="Product">
    <h2 id="product" aria-live="polite">"Product {notation.triple(product)}"</h2>
    <dl class="facts">
      <OutcomeWithOrder name="f" reduced={made.f}/>
      <OutcomeWithOrder name="g" reduced={made.g}/>
      <dt>"Composite F"</dt>
      <dd id="composite">{notation.triple(made.composite)}</dd>
      <OutcomeWithOrder name="F" reduced={product}/>
    </dl>
  </section>
}

// An order can take thousands of products. In a view of its own, it's counted again only when its
// form changes.
view OutcomeWithOrder(name: Str, reduced: Form) {
  <Outcome name={name} reduced={reduced} note="order {order(reduced)}"/>
}

fn objection(why: Obstacle, f: Form, g: Form) -> Text {
  (of_f, of_g) = (notation.integer(f.discriminant()), notation.integer(g.discriminant()))
  match why {
    :other_discriminant =>
      "The discriminants, {of_f} and {of_g}, differ. Only forms of one discriminant are composed."
    :factor_of_f(factor) => not_primitive("f", factor)
    :factor_of_g(factor) => not_primitive("g", factor)
    :past_limit => "D = {of_f} is past the limit. This page composes forms only down to "
      + "D = −{max_listed.with_commas()}."
  }
}

fn not_primitive(name: Str, factor: Int) -> Text {
  "The form {name} has the common factor {factor}. Only primitive forms are composed."
}
