// The browser's Back undoes a click that replaced what was in the fields, and Forward redoes it.
import ../text/entry { Entry }
import ../text/link { Input }
import ./address
import ./census
import ./study

// Makes a change that Back undoes. One that leaves the fields alone adds no step.
pub fn as_step(change: fn()) {
  (departure, before) = (study.inputs, contents())
  change()
  if contents() != before { address.step(departure, study.inputs) }
}

task follow {
  loop {
    await Window.wait_for(["popstate"])
    study.restore(address.current())
    address.save_afresh()
  }
}

// This has the discriminant as it's shown, whether it was typed or is f's.
fn contents() -> (Input<Entry>, Input<Entry>, Text) { (study.f_input, study.g_input, census.text) }
