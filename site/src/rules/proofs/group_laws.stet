// The product makes a discriminant's primitive reduced forms a commutative group. Nothing here
// runs.
import ../classes { is_primitive }
import ../composition {
  Composition, are_composable, compose, inverse, is_principal, pairing_of, product,
  share_listable_discriminant,
}
import ../equivalence
import ../form { Form, carries }
import ../matrix { Matrix }
import ../reduction { reduce }
import ./associativity { Composite, Groupings, groupings_agree }
import ./composites {
  Pairing, composes, composite_moves, mirror_composes, moved_composite, moved_factor, norm,
  second_factor_moves, swapped, swapping_composes, unit, unit_composes,
}
import ./listed_classes { equivalent_forms_share_common_factor }
import ./primitive_forms { composite_is_primitive }
import ./verdicts

pub proof fn only_classes_matter(
  f: Form,
  g: Form,
  of_f: Matrix,
  of_g: Matrix,
  other_f: Form,
  other_g: Form,
) {
  require share_listable_discriminant(f, g)
    and carries(of_f, f, other_f)
    and carries(of_g, g, other_g)

  claim share_listable_discriminant(other_f, other_g) and product(other_f, other_g) == product(f, g)

  verdicts.no_equivalence_is_missed(of_f, f, other_f)
  verdicts.no_equivalence_is_missed(of_g, g, other_g)
}

// This says that both are members of the group of one discriminant.
pub spec fn are_members(f: Form, g: Form) -> Bool {
  are_composable(f, g) and f.is_reduced() and g.is_reduced()
}

pub proof fn product_is_a_member(f: Form, g: Form) {
  require are_members(f, g)

  claim are_members(product(f, g), g)

  product_is_a_composite(f, g)
  composite_is_primitive(reduced_composite(compose(f, g)).map, f, g, product(f, g))
}

pub proof fn product_associates(f: Form, g: Form, h: Form) {
  require are_members(f, g) and are_members(g, h)

  claim product(product(f, g), h) == product(f, product(g, h))

  (fg, gh) = (product(f, g), product(g, h))
  product_is_a_composite(f, g)
  product_is_a_composite(g, h)
  product_is_a_composite(fg, h)
  product_is_a_composite(f, gh)
  groupings_agree(Groupings {
    f,
    g,
    h,
    fg: reduced_composite(compose(f, g)),
    gh: reduced_composite(compose(g, h)),
    left: reduced_composite(compose(fg, h)),
    right: reduced_composite(compose(f, gh)),
  })
}

pub proof fn product_commutes(f: Form, g: Form) {
  require are_members(f, g)

  claim product(f, g) == product(g, f)

  product_is_a_composite(g, f)
  swapping_composes(reduced_composite(compose(g, f)).map, g, f, product(g, f))
  composite_is_the_product(swapped(reduced_composite(compose(g, f)).map), f, g, product(g, f))
}

pub proof fn principal_is_the_identity(f: Form, principal: Form) {
  require are_members(f, principal) and is_principal(principal)

  claim product(f, principal) == f

  unit_composes(f, principal)
  composite_is_the_product(unit(f, principal), f, principal, f)
}

pub proof fn inverse_cancels(f: Form) {
  require are_members(f, f)

  claim are_members(f, inverse(f)) and is_principal(product(f, inverse(f)))

  mirror = Form { ..f, b: -f.b }
  back = reduce(mirror).end().matrix
  prove is_primitive(mirror)
  equivalent_forms_share_common_factor(back, mirror, inverse(f))
  principal = principal_of(f)
  mirror_composes(f, mirror, principal)
  second_factor_moves(norm(f, principal), f, mirror, principal, back, inverse(f))
  composite_is_the_product(moved_factor(norm(f, principal), back), f, inverse(f), principal)
}

// However a reduced composite is found, it's the product. That's associativity, with the principal
// form in the third place.
proof fn composite_is_the_product(map: Pairing, f: Form, g: Form, composite: Form) {
  require are_members(f, g) and composes(map, f, g, composite) and composite.is_reduced()

  claim composite == product(f, g)

  (fg, h) = (product(f, g), principal_of(f))
  product_is_a_composite(f, g)

  // Composing with the principal form leaves fg and g as they are.
  unit_composes(fg, h)
  unit_composes(g, h)

  groupings_agree(Groupings {
    f,
    g,
    h,
    fg: reduced_composite(compose(f, g)),
    gh: Composite { form: g, map: unit(g, h) },
    left: Composite { form: fg, map: unit(fg, h) },
    right: Composite { form: composite, map },
  })
}

pub spec fn principal_of(f: Form) -> Form {
  require share_listable_discriminant(f, f)
  claim is_principal(result) and result.is_reduced() and is_primitive(result)
  claim result.discriminant() == f.discriminant()

  b = f.discriminant().floor_mod(4)
  Form { a: 1, b, c: (b - f.discriminant()) / 4 }
}

// This is the product, with the page's X and Y carried through F's reduction.
spec fn reduced_composite(composition: Composition) -> Composite {
  end = composition.reduction.end()
  map = pairing_of(composition.big_x, composition.big_y)
  Composite { form: end.form, map: moved_composite(map, end.matrix) }
}

proof fn product_is_a_composite(f: Form, g: Form) {
  require share_listable_discriminant(f, g) and f.is_reduced() and g.is_reduced()

  claim composes(reduced_composite(compose(f, g)).map, f, g, product(f, g))

  composition = compose(f, g)
  prove composition.f == f and composition.g == g
  map = pairing_of(composition.big_x, composition.big_y)
  end = composition.reduction.end()
  composite_moves(map, f, g, composition.composite, end.matrix, end.form)
}
