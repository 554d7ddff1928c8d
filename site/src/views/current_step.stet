import ../rules/reduction { Reduction }
import ../state/playback
import ../text/explanation
import ../text/notation
import ./facts { MatrixFact }

pub view CurrentStep(name: Str, reduction: Reduction) {
  live step = reduction.steps[playback.step]
  live next = reduction.steps.get(playback.step + 1)?.move

  <section class="card stack" aria-label="This step">
    <h2 id="polynomial">{notation.polynomial(@step.form)}</h2>
    <dl class="facts">
      <dt>"Equals"</dt>
      <dd id="substitution">{notation.substitution(@step.matrix, name: name)}</dd>
      <MatrixFact label="Matrix so far" matrix={@step.matrix}/>
      <dt>"Discriminant"</dt>
      <dd id="discriminant">{notation.integer(@step.form.discriminant())}</dd>
      <dt>"Root τ"</dt>
      <dd id="root">{notation.root(@step.form)}</dd>
    </dl>
    <p id="explanation" class="remark" class.golden={@next is none}>
      <strong>
        match @next {
          some(:shift(_)) => "Next, shift. "
          some(:flip) => "Next, flip. "
          none => "Reduced. "
        }
      </strong>
      {explanation.of_step(@step.form, @next, name: name)}
    </p>
  </section>
}
