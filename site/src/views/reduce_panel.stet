import icons { Icon }

import ../rules/form { Form }
import ../state/study
import ../text/link { opening_f }
import ./current_step { CurrentStep }

data Example { key label: Text, form: Form }

const examples: List<Example> = [
  Example { label: "Five hops", form: opening_f },
  Example { label: "On the wall", form: Form { a: 2, b: -2, c: 3 } },
  Example { label: "On the arc", form: Form { a: 2, b: -1, c: 2 } },
  Example { label: "x² + y² in disguise", form: Form { a: 29, b: 24, c: 5 } },
  Example { label: "A deep dive", form: Form { a: 164_376, b: -144_259, c: 31_651 } },
]

pub view ReducePanel() {
  <div class="examples" role="group" aria-label="Examples">
    for example in examples {
      <button class="small" on.click={study.show_f(example.form)}>{example.label}</button>
    }
    <button class="small" disabled={study.f is none} on.click={study.scramble()}>
      <Icon name={icons.shuffle}/> "Scramble f"
    </button>
  </div>
  if study.f is some(reduction) { <CurrentStep name="f" reduction={reduction}/> }
}
