// The three ways to combine two sets of names.

pub type Operation = union | intersection | difference

// Says whether the answer has a name, from which of the inputs have it.
pub table Operation.keeps(self, is_in_first: Bool, is_in_second: Bool) -> Bool {
  :union        | _ | _ => is_in_first or is_in_second
  :intersection | _ | _ => is_in_first and is_in_second
  :difference   | _ | _ => is_in_first and not is_in_second
}
