// The picture and what goes under it, for each of the page's topics.
import ../state/census
import ../state/study
import ./census_roots { CensusRoots }
import ./census_table { CensusTable }
import ./chain { Chain }
import ./current_step { CurrentStep }
import ./plane { Plane }
import ./route { CompositeRoute, Routes }
import ./transport { Transport }

pub view ReduceStage() {
  <Plane
    label="The route of f's root through the tiled upper half-plane"
    reduced={study.reduced_f}
    on.pick={study.show_f(value)}
  >
    <Routes f={study.f}/>
  </Plane>
  <Transport/>
  if study.f is some(reduction) { <Chain name="f" reduction={reduction}/> }
}

pub view CompareStage() {
  <Plane
    label="The routes of both roots through the tiled upper half-plane"
    reduced={study.reduced_f}
    on.pick={study.show_g(value)}
  >
    <Routes f={study.f} g={study.g}/>
  </Plane>
  <Transport/>
  if study.f is some(reduction) { <Chain name="f" reduction={reduction}/> }
  if study.g is some(reduction) { <Chain name="g" reduction={reduction}/> }
}

pub view ComposeStage() {
  <Plane label="The route of the composite's root through the tiled upper half-plane">
    if study.composition is some(made) { <CompositeRoute made={made}/> }
  </Plane>
  <Transport/>
  if study.composite is some(reduction) {
    <Chain name="F" reduction={reduction}/>
    <CurrentStep name="F" reduction={reduction}/>
  }
}

pub view CensusStage() {
  <div class="census">
    <Plane label="The roots of the reduced forms, in the fundamental domain"><CensusRoots/></Plane>
    if census.discriminant is some(discriminant) { <CensusTable key={discriminant}/> }
  </div>
}
