import ../rules/reduction { Move, Reduction }
import ../state/playback
import ../text/notation
import ./matrix_box { MatrixBox }

// Every step of a reduction, with the change of variables so far.
pub view Chain(name: Literal, reduction: Reduction) {
  live index = playback.step_in(reduction)

  <ol class="chain form-{name}" aria-label="The steps of {name}">
    for at, step in reduction.steps key at {
      <li>
        <button
          class="plain"
          aria-current={if at == @index { "step" }}
          on.click={playback.jump_to(at)}
        >
          <small>{title(name, step.move)}</small>
          <span class="triple math">{notation.triple(step.form)}</span>
          <MatrixBox matrix={step.matrix}/>
        </button>
      </li>
    }
  </ol>
}

fn title(name: Str, move: Move?) -> Text {
  made = move else return "start of {name}"
  "{if made is :flip { "flip" } else { "shift" }} {notation.generator(made)}"
}
