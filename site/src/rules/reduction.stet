// Gauss's reduction, which keeps every step that it takes.
import ./form { Form, carries }
import ./matrix { Matrix, has_rows, is_product, replacement }
import ./proofs/substitution { carrying_keeps_discriminant, entries_are_small }

pub type Move = shift(Int) | flip

pub fn Move.matrix(self) -> Matrix {
  // These are the page's own words for the two moves.
  claim every x: Int {
    every y: Int {
      replacement(result, x, y) == if self is :shift(k) { (x + k * y, y) } else { (-y, x) }
    }
  }

  match self {
    :shift(k) => Matrix.shift(k)
    :flip => Matrix.flip()
  }
}

// A form on the way, the move that led to it, and the product of all the moves so far. The first
// step has no move.
pub data Step { move: Move?, form: Form, matrix: Matrix }

pub type Reduction { pub readonly start: Form, pub readonly steps: List<Step> }
  claim @steps.size > 0 and @steps[0].form == @start and @steps[@steps.size - 1].form.is_reduced()
  // It stops at its first reduced form.
  claim every at in 1..@steps.size { not @steps[at - 1].form.is_reduced() }
  claim every step in @steps { step.form.discriminant() == @start.discriminant() }
  claim every step in @steps { carries(step.matrix, @start, step.form) }
  claim every at in 1..@steps.size {
    @steps[at].move is some(move) and carries(move.matrix(), @steps[at - 1].form, @steps[at].form)
  }
  // A matrix's negative carries a form just as it does, so it takes these two to fix the signs.
  claim @steps[0].move is none and has_rows(@steps[0].matrix, (1, 0), (0, 1))
  claim every at in 1..@steps.size { multiplies_on_right(@steps[at - 1], @steps[at]) }
  claim every at in 1..@steps.size { is_called_for(@steps[at - 1].form, @steps[at]) }

pub fn Reduction.move_count(self) -> Int {
  claim result + 1 == @steps.size

  @steps.size - 1
}

pub fn Reduction.end(self) -> Step {
  claim @steps.last() == result
  claim result.form.is_reduced() and carries(result.matrix, @start, result.form)
  claim result.form.discriminant() == @start.discriminant()
  claim never panics

  @steps[@move_count()]
}

pub fn reduce(start: Form) -> Reduction {
  claim result.start == start
  claim alternate(result.steps)
  claim terminates
  claim never panics

  var step = Step { move: none, form: start, matrix: Matrix.identity() }
  var steps: List<Step> = [step]
  while not step.form.is_reduced() {
    invariant steps.size > 0 and steps[steps.size - 1] == step
    invariant alternate(steps) and (steps.size == 1 or calls_for_other_move(step))
    decreases distance_left(step.form)

    step = next_step(start, step)
    steps.push(step)
  }

  Reduction { start, steps }
}

fn next_step(start: Form, step: Step) -> Step {
  proved require carries(step.matrix, start, step.form) and not step.form.is_reduced()
  claim carries(result.matrix, start, result.form)
  claim result.form.discriminant() == start.discriminant()
  claim result.move is some(made) and carries(made.matrix(), step.form, result.form)
  claim multiplies_on_right(step, result) and is_called_for(step.form, result)
  claim is_flip(result) == has_b_in_range(step.form) and calls_for_other_move(result)
  claim distance_left(result.form) < distance_left(step.form)

  proof entries_are_small(step.matrix, start, step.form)
  (move, form) = next_move(step.form)
  matrix = step.matrix.times(move.matrix())
  proof carrying_keeps_discriminant(matrix, start, form)
  Step { move, form, matrix }
}

// Returns Gauss's next move, and the form that it gives.
fn next_move(form: Form) -> (Move, Form) {
  proved require not form.is_reduced()
  claim carries(result.0.matrix(), form, result.1)
  claim distance_left(result.1) < distance_left(form)

  Form { a, b, c } = form
  if -a < b <= a { return (:flip, Form { a: c, b: -b, c: a }) }

  // Just one k brings b + 2ak into the range −a < b ≤ a.
  k = (a - b).floor_div(2 * a)
  (:shift(k), Form { a, b: b + 2 * a * k, c: (a * k + b) * k + c })
}

spec fn multiplies_on_right(before: Step, step: Step) -> Bool {
  step.move is some(move) and is_product(step.matrix, before.matrix, move.matrix())
}

// These are the reasons that the page gives for a move.
spec fn is_called_for(before: Form, step: Step) -> Bool {
  if is_flip(step) {
    has_b_in_range(before) and (before.a > before.c or (before.a == before.c and before.b < 0))
  } else {
    not has_b_in_range(before) and has_b_in_range(step.form)
  }
}

// Each move lowers this. A flip lowers a or else makes b positive, and a shift brings b into range.
spec fn distance_left(form: Form) -> Int {
  3 * form.a + (if not has_b_in_range(form) { 2 } else if form.b < 0 { 1 } else { 0 })
}

spec fn has_b_in_range(form: Form) -> Bool { -form.a < form.b <= form.a }

spec fn is_flip(step: Step) -> Bool { step.move is some(:flip) }

spec fn alternate(steps: [Step]) -> Bool {
  every at in 2..steps.size { is_flip(steps[at]) != is_flip(steps[at - 1]) }
}

spec fn calls_for_other_move(step: Step) -> Bool {
  step.form.is_reduced() or is_flip(step) != has_b_in_range(step.form)
}
