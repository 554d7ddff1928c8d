import ./state/study
import ./views/chain { Chain }
import ./views/form_fields { FormFields }
import ./views/plane { Plane }
import ./views/reduce_panel { ReducePanel }
import ./views/route { Route }
import ./views/transport { Transport }

view Page() {
  <main>
    <header>
      <h1>"Reducing a Quadratic Form"</h1>
      <p class="muted">"Shift and flip a form until its root hops into the golden tile."</p>
    </header>
    <div class="workspace">
      <div class="stack">
        <FormFields name="f" entry={study.first_entry} on.enter={study.enter_first(value)}/>
        <ReducePanel/>
      </div>
      <div class="stack">
        <Plane
          label="The route of f's root through the tiled upper half-plane"
          reduced={study.first?.end().form}
          on.pick={study.show_first(value)}
        >
          if study.first is some(reduction) { <Route name="f" reduction={reduction}/> }
        </Plane>
        <Transport/>
        if study.first is some(reduction) { <Chain name="f" reduction={reduction}/> }
      </div>
    </div>
  </main>
}
