import ../geometry/point { root_of }
import ../rules/form { Form }
import ../state/camera
import ../state/census
import ./markers { Mark, Markers, Owner }
import ./orbit { dots }

// The roots of all the listed forms.
pub view CensusRoots() {
  live roots = census.forms.map(form => root_of(form))
  live higher = @roots.count(root => root.y > camera.viewport.eye.y)
  live path = dots(camera.viewport, @roots)
  live diameter = (70.0 / F64(@roots.size + 1).sqrt()).clamp(2.0, 8.0)

  <path class="rims" d={@path} stroke-width={1.5 * @diameter}/>
  <path id="roots" d={@path} stroke-width={@diameter}/>
  if @higher > 0 {
    <text id="higher" class="outlined" x="14" y="30">"↑ {@higher} more"</text>
  }
  <Markers marks={marks()}/>
}

fn marks() -> List<Mark> {
  var found = List<Mark>()
  if census.own_form is some(form) { found.push(mark_of(:f, form)) }
  if census.picked is some(form) and census.own_form != form {
    found.push(mark_of(:listed_form, form))
  }

  found
}

fn mark_of(owner: Owner, form: Form) -> Mark {
  Mark { owner, point: root_of(form), kind: :captioned(form) }
}
