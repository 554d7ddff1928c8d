import ../rules/classes { class_number }
import ../state/census
import ../state/study
import ../text/notation
import ./copy_list { CopyList }
import ./refusal { Refusal }

const examples = [-3, -36, -163, -479, -999_479]

pub view CensusPanel() {
  <label class="discriminant math">
    <span><i>"D"</i>" = "<i>"b"</i>"² − 4"<i>"ac"</i>" ="</span>
    <input
      aria-label="Discriminant"
      autocomplete="off"
      value={census.text}
      on.input={study.enter_discriminant(value)}
    />
  </label>
  if census.reading is :invalid(problem) {
    is_garbled = census.typed is some(:garbled(_))
    <Refusal subject="discriminant" problem={problem} is_garbled={is_garbled}/>
  }
  <div class="examples" role="group" aria-label="Examples">
    <button class="small" disabled={study.f is none} on.click={study.show_discriminant(none)}>
      "Same as f"
    </button>
    for example in examples {
      <button class="small" on.click={study.show_discriminant("{example}")}>
        {notation.integer(example)}
      </button>
    }
  </div>
  if census.discriminant is some(discriminant) { <Summary discriminant={discriminant}/> }
}

view Summary(discriminant: Int) {
  <section class="card stack" aria-label="Summary">
    <h2 id="count" aria-live="polite">{census.forms.size.with_noun("reduced form")}</h2>
    <dl class="facts">
      <dt>"Class number"</dt>
      <dd id="class-number">
        "h({notation.integer(discriminant)}) = {class_number(census.forms)}"
      </dd>
      <dt>"Class group"</dt>
      <dd id="class-group">{notation.group(census.group.factors)}</dd>
      <dt>"Falls into"</dt>
      <dd id="genera">{census.group.genus_count.with_noun("genus", "genera")}</dd>
      if census.own_form is some(form) {
        <dt>"f reduces to"</dt>
        <dd>{notation.triple(form)}</dd>
      }
    </dl>
    <CopyList key={discriminant} discriminant={discriminant}/>
    <p class="remark">
      "Each positive definite form of this discriminant is equivalent to exactly one in the list. "
      "The class number counts the primitive ones, whose a, b and c share no factor."
    </p>
  </section>
}
