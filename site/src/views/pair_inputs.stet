import ../rules/form { Form }
import ../state/study
import ./form_fields { FormFields }

pub data Example { key label: Text, f: Form, g: Form }

// What comes under the fields of f, in a tab that takes two forms.
pub view PairInputs(examples: [Example]) {
  <FormFields name="g" input={study.g_input} on.enter={study.enter_g(value)}/>
  <div class="examples" role="group" aria-label="Examples">
    for example in examples {
      <button class="small" on.click={study.show_both(example.f, example.g)}>
        {example.label}
      </button>
    }
  </div>
}
