import fields
import extra/data_table { Query }

import ../rules/class_group { ClassGroup }
import ../rules/classes { common_factor }
import ../rules/composition { is_principal }
import ../rules/form { Form }
import ../state/census
import ../state/study
import ../text/notation
import ../text/topic { Topic }
import ./answer

const page_size = 10

data Line { a: Int, b: Int, c: Int, order: Int?, genus: Int? }
Line is fields.Fields

pub view CensusTable() {
  var query = Query { page_size }
  live lines = lines_of(census.forms, census.group)
  live columns = [
    data_table.column("a", "a"),
    data_table.column("b", "b"),
    data_table.column("c", "c"),
    data_table.column("order", "Order"),
    data_table.column("genus", "Genus"),
    data_table.column("notes", "Notes", cell_class: "wrap", has_data: false),
    data_table.actions_column("Show", width: 68),
  ]
  live table = data_table.table(
    @lines,
    line => "{line.a} {line.b}",
    @columns,
    @query,
    on.query: @query = value,
  )

  <div class="card stack">
    <data_table.Table table={@table} label="Reduced forms" cards={false}>
      view cell(line, field) {
        <Cell line={line} field={field}/>
      }
    </data_table.Table>
    if @lines.size > page_size { <data_table.Footer table={@table}/> }
    if census.picked is some(form) { <Picked form={form}/> }
  </div>
}

fn lines_of(forms: [Form], group: ClassGroup) -> List<Line> {
  forms.map(form => Line {
    a: form.a,
    b: form.b,
    c: form.c,
    order: group.orders.get(form),
    genus: group.genera.get(form),
  })
}

view Cell(line: Line, field: Str) {
  form = Form { a: line.a, b: line.b, c: line.c }

  match field {
    "a" => <span class="coefficient math">{notation.integer(form.a)}</span>
    "b" => <span class="coefficient math">{notation.integer(form.b)}</span>
    "c" => <span class="coefficient math">{notation.integer(form.c)}</span>
    "order" => if line.order is some(order) { <span class="order math">{order}</span> }
    "genus" => if line.genus is some(genus) { <span class="genus math">{genus}</span> }
    "notes" => <Notes form={form}/>
    else => <button
      class="small"
      aria-label="Show {notation.triple(form)}"
      aria-pressed={census.picked == form}
      on.click={census.pick(form)}
    >
      "Show"
    </button>
  }
}

view Notes(form: Form) {
  <span class="notes">
    if census.own_form == form { <span class="badge own">"class of f"</span> }
    if is_principal(form) { <span class="badge">"principal"</span> }
    if form.is_on_boundary() { <span class="badge">"boundary"</span> }
    if common_factor(form) > 1 { <span class="badge">"factor {common_factor(form)}"</span> }
  </span>
}

view Picked(form: Form) {
  fn study_in(topic: Topic) {
    if topic is :reduce { study.show_f(form) } else { study.show_g(form, topic: topic) }
    answer.bring_into_view()
  }

  <div class="row remark">
    <span class="picked math">{notation.triple(form)}</span>
    <div class="row end">
      <button class="small" on.click={study_in(:reduce)}>"Use as f"</button>
      <button class="small" on.click={study_in(:compare)}>"Compare with f"</button>
      if common_factor(form) == 1 {
        <button class="small" on.click={study_in(:compose)}>"Compose with f"</button>
      }
    </div>
  </div>
}
