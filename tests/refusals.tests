// Examples of refusals, as a program that imports the package sees them.

import reconfig { Invalid }

test "a refusal is shown as its problems, joined by semicolons" {
  expect "{Invalid { problems: [:missing("a")] }}" == "the setting a is missing"
  expect "{Invalid { problems: [:unknown("b"), :missing("a"), :breaks("c")] }}"
    == "there is no setting called b; the setting a is missing; the settings break a constraint: c"
}
