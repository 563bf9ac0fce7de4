fn described(fault: Fault) -> Text {
  describe(fault, [:will(:reset([1])), :did(:remove([0, 2], 3))])
}

const warning = "#0 (will reset the children of [1])"
const completion = "#1 (did remove 3 at [0, 2])"

expect described(:never_completed(0)) == "{warning} was never completed"
expect described(:unwarned(1)) == "{completion} had no warning"
expect described(:wrong_warning(0, 1)) == "{warning} doesn't match {completion}"
expect described(:interrupted(0, 1)) == "{warning} was interrupted by {completion}"
expect described(:early(1)) == "{completion} came too early: the model hadn't changed yet"

expect described(:mismatch([2], :lacks("a")))
  == `at [2], the mirror has nothing, but the model has "a"`

expect described(:mismatch([2], :extra("a")))
  == `at [2], the mirror has "a", but the model has nothing`
