// Users copy README.md's examples, so those have to be the files in examples/, which are tested.
const readme: [u8] = embed "../README.md"
const lines: [u8] = embed "../examples/lines.stet"
const handlers: [u8] = embed "../examples/handlers.stet"

test "README.md shows each example in full" {
  shown = readme.replace("local/rxbuf", "rxbuf")
  for example in [lines, handlers] { expect shown.contains(concat(["```stet\n", example, "```"])) }
}
