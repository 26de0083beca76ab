// Why a request was refused. The machine gets "ERR" and the case's word.
pub table Refusal | word: Str {
  unknown_command | "unknown-command"
  bad_arguments   | "bad-arguments"
  bad_probe       | "bad-probe"
  unknown_recipe  | "unknown-recipe"
  wrong_recipe    | "wrong-recipe"
  no_batch        | "no-batch"
  too_many        | "too-many-batches"
}
