import icons { Icon }

import ../rules/form { Form }
import ../rules/reduction { Reduction }
import ../state/playback
import ../state/study
import ../text/explanation
import ../text/notation
import ./matrix_box { MatrixBox }

data Example { key label: Text, form: Form }

const examples: List<Example> = [
  Example { label: "Five hops", form: study.opening_form },
  Example { label: "On the wall", form: Form { a: 2, b: -2, c: 3 } },
  Example { label: "On the arc", form: Form { a: 2, b: -1, c: 2 } },
  Example { label: "x² + y² in disguise", form: Form { a: 29, b: 24, c: 5 } },
  Example { label: "A deep dive", form: Form { a: 164_376, b: -144_259, c: 31_651 } },
]

pub view ReducePanel() {
  <div class="examples" role="group" aria-label="Examples">
    for example in examples {
      <button class="small" on.click={study.show_first(example.form)}>{example.label}</button>
    }
    <button class="small" disabled={study.first is none} on.click={study.scramble()}>
      <Icon name={icons.shuffle}/> "Scramble f"
    </button>
  </div>
  if study.first is some(reduction) { <CurrentStep reduction={reduction}/> }
}

view CurrentStep(reduction: Reduction) {
  live step = reduction.steps[playback.step]
  live next = reduction.steps.get(playback.step + 1)?.move

  <section class="card stack" aria-label="This step">
    <h2 id="polynomial">{notation.polynomial(@step.form)}</h2>
    <dl class="facts">
      <dt>"Equals"</dt>
      <dd id="substitution">{notation.substitution(@step.matrix)}</dd>
      <dt>"Matrix so far"</dt>
      <dd id="matrix">
        <MatrixBox matrix={@step.matrix}/>
        <small class="muted">"det = {@step.matrix.determinant()}"</small>
      </dd>
      <dt>"Discriminant"</dt>
      <dd id="discriminant">{notation.integer(@step.form.discriminant())}</dd>
      <dt>"Root τ"</dt>
      <dd id="root">{notation.root(@step.form)}</dd>
    </dl>
    <p id="explanation" class="remark" class.golden={@next is none}>
      <strong>
        match @next {
          some(:shift(_)) => "Next, shift. "
          some(:flip) => "Next, flip. "
          none => "Reduced. "
        }
      </strong>
      {explanation.of_step(@step.form, @next)}
    </p>
  </section>
}
