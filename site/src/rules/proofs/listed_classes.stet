// Why counting a list's primitive forms counts the classes of primitive forms. Nothing here runs.
import ../classes { Listable, comes_before, common_factor, divides, reduced_forms }
import ../form { Form, carries }
import ../matrix { Matrix }
import ../reduction { reduce }
import ./substitution { entries_are_small, inverse_carries_back, product_carries_on }
import ./uniqueness { reduced_form_is_unique }

// The page says that each form of a discriminant is equivalent to exactly one in its list.
pub proof fn each_class_is_listed_once(form: Form, discriminant: Listable) {
  require form.discriminant() == discriminant

  spec listed = reduced_forms(discriminant)
  spec reduced = reduce(form).end().form
  claim listed.has(reduced)
  claim every other in listed {
    every matrix: Matrix {
      if carries(matrix, form, other) { other == reduced }
    }
  }

  claim every later in 0..listed.size {
    every earlier in 0..later { listed[earlier] != listed[later] }
  }

  prove every other in listed {
    every matrix: Matrix {
      if carries(matrix, form, other) { other == reduced }
    }
  } by {
    routes_end_together(form, matrix, other, reduce(form).end().matrix, reduced)
  }

  prove every later in 0..listed.size {
    every earlier in 0..later { listed[earlier] != listed[later] }
  } by {
    order_carries_on(listed, earlier, later)
  }
}

proof fn routes_end_together(start: Form, first: Matrix, one: Form, second: Matrix, other: Form) {
  require carries(first, start, one) and carries(second, start, other)
  require one.is_reduced() and other.is_reduced()

  claim one == other

  entries_are_small(first, start, one)
  inverse_carries_back(first, start, one)
  product_carries_on(first.inverse(), second, one, start, other)
  reduced_form_is_unique(first.inverse().times(second), one, other)
}

proof fn order_carries_on(forms: [Form], earlier: Int, later: Int) {
  require every at in 1..forms.size { comes_before(forms[at - 1], forms[at]) }
  require 0 <= earlier < later < forms.size

  claim comes_before(forms[earlier], forms[later])

  if earlier < later - 1 { order_carries_on(forms, earlier, later - 1) }
}

// So a class is primitive just when its listed form is.
pub proof fn equivalent_forms_share_common_factor(matrix: Matrix, from: Form, to: Form) {
  require carries(matrix, from, to)

  claim common_factor(from) == common_factor(to)

  entries_are_small(matrix, from, to)
  inverse_carries_back(matrix, from, to)
  carrying_keeps_factor(common_factor(from), matrix, from, to)
  carrying_keeps_factor(common_factor(to), matrix.inverse(), to, from)
}

proof fn carrying_keeps_factor(factor: Int, matrix: Matrix, from: Form, to: Form) {
  require carries(matrix, from, to) and divides(factor, from)

  claim divides(factor, to)
}
