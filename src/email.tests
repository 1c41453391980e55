test "an address has one spelling, so that a mailbox can't be listed twice" {
  expect Email.read("Ann@North.Example") == Email("ann@north.example")
  for other in [
    "ann@north.example.",
    " ann@north.example",
    "ann@north.example\n",
    `"ann"@north.example`,
    "<ann@north.example>",
    "Ann <ann@north.example>",
    "ann(north)@north.example",
    "ann@north.example,bo@south.example",
  ] {
    expect Email.read(other) is none
  }
}

test "an address that's accepted can be mailed, and reads back from the database" (
  local: Text,
  domain: Text,
) {
  for text in ["{local}@north.example", "ann@{domain}.example"] {
    if Email.read(text) is some(email) {
      expect smtp.Address.parse(Text(email))?.as_str() == Text(email)
      expect Email.read(Text(email)) == email
    }
  }
}
