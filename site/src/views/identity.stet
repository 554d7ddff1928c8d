import ../rules/composition { Composition }
import ../text/notation { bilinear, integer, polynomial }

// Why F is the composite.
pub view Identity(made: Composition) {
  <section class="identity card stack" aria-label="Why F is the composite">
    <h2>"Why F is the composite"</h2>
    <p>"For all x, y, z and w, the two reduced forms multiply to make F:"</p>
    <p id="identity" class="remark math">
      <span>"({polynomial(made.f)})"</span>
      <span>"({polynomial(made.g, x: "z", y: "w")})"</span>
      " "
      <span>"= {polynomial(made.composite, x: "X", y: "Y")}"</span>
    </p>
    <dl class="facts">
      <dt>"where"</dt>
      <dd id="big-x">"X = {bilinear(made.big_x)}"</dd>
      <dt>"and"</dt>
      <dd id="big-y">"Y = {bilinear(made.big_y)}"</dd>
      <dt>"Here"</dt>
      <dd id="m-and-e">
        <span>"m = (b + b′)/2 = {integer(made.m)}"</span>
        <span>"e = gcd(a, a′, m) = {made.e}"</span>
      </dd>
    </dl>
  </section>
}
