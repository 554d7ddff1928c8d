// Says why a form or a discriminant can't be used. A garbled link leaves the fields empty, and it
// would mislead to blame them.
pub view Refusal(subject: Str, problem: Str, is_garbled: Bool) {
  <p class="alert warning" role="alert">
    if is_garbled {
      "The {subject} in this link couldn't be read. Enter it again."
    } else {
      {problem}
    }
  </p>
}
