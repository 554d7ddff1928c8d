import ../state/playback
import ../text/entry { Entry }
import ../text/link { Input, fields }
import ./refusal { Refusal }

// The three coefficients, set in the polynomial that they belong to.
pub view FormFields(name: Literal, input: Input<Entry>, on.enter: Entry) {
  live entry = fields(input)

  <fieldset
    class="form-{name}"
    aria-label="The form {name}"
    on.keydown.enter={playback.play_or_pause()}
  >
    <div class="polynomial math">
      <i class="name">{name}</i>
      <Coefficient
        label="a of {name}"
        text={@entry.a}
        on.enter={on.enter(Entry { ..@entry, a: value })}
      />
      <span><i>"x"</i>"² +"</span>
      <Coefficient
        label="b of {name}"
        text={@entry.b}
        on.enter={on.enter(Entry { ..@entry, b: value })}
      />
      <span><i>"xy"</i>" +"</span>
      <Coefficient
        label="c of {name}"
        text={@entry.c}
        on.enter={on.enter(Entry { ..@entry, c: value })}
      />
      <span><i>"y"</i>"²"</span>
    </div>
    if @entry.read() is :invalid(problem) {
      <Refusal subject="form {name}" problem={problem} is_garbled={input is :garbled(_)}/>
    }
  </fieldset>
}

// This has no numeric `inputmode`, since that keyboard has no minus sign on an iPhone.
view Coefficient(label: Str, text: Text, on.enter: Text) {
  <input
    aria-label={label}
    autocomplete="off"
    placeholder={label.first_bytes(1)}
    class.medium={text.size > 3}
    class.long={text.size > 5}
    value={text}
    on.input={on.enter(value)}
  />
}
