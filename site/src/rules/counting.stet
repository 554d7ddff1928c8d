// Why counting a list's primitive forms counts the classes of primitive forms. Nothing here runs.
import ./classes { Listable, common_factor, divides, reduced_forms }
import ./equivalence { no_equivalence_is_missed }
import ./form { Form, carries }
import ./lemmas { entries_are_small, inverse_carries_back }
import ./matrix { Matrix }
import ./reduction { reduce }

// The page says that each form of a discriminant is equivalent to exactly one in its list.
pub proof fn each_class_is_listed_once(form: Form, discriminant: Listable) {
  require form.discriminant() == discriminant

  spec listed = reduced_forms(discriminant)
  spec reduced = reduce(form).end().form
  claim listed.has(reduced)
  claim every other in listed {
    every matrix: Matrix {
      if carries(matrix, form, other) { other == reduced }
    }
  }

  claim every later in 0..listed.size {
    every earlier in 0..later { listed[earlier] != listed[later] }
  }

  prove every other in listed {
    every matrix: Matrix {
      if carries(matrix, form, other) { other == reduced }
    }
  } by {
    no_equivalence_is_missed(matrix, form, other)
  }
}

// So a class is primitive just when its listed form is.
pub proof fn equivalent_forms_share_common_factor(matrix: Matrix, from: Form, to: Form) {
  require carries(matrix, from, to)

  claim common_factor(from) == common_factor(to)

  entries_are_small(matrix, from, to)
  inverse_carries_back(matrix, from, to)
  carrying_keeps_factor(common_factor(from), matrix, from, to)
  carrying_keeps_factor(common_factor(to), matrix.inverse(), to, from)
}

proof fn carrying_keeps_factor(factor: Int, matrix: Matrix, from: Form, to: Form) {
  require carries(matrix, from, to) and divides(factor, from)

  claim divides(factor, to)
}
