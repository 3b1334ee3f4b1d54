fn publisher(name: Str, share: Str, society: Str = "") -> CreditRow {
  CreditRow { id: 0, name, role: :publisher, society, share }
}

test "credits are identical if they read the same, wherever they're listed" {
  rows = [
    publisher("Acme", "12.5"),
    publisher("Dig", "62.5"),
    publisher(" Acme ", "12,50%"),
    publisher("Acme", "12.50", society: " "),
  ]
  expect read_split(:publishers, rows) fails Problem {
    message: "Acme has 3 identical credits. Give one row with their sum, 37.50%.",
  }
}

test "credits that differ in their share or society aren't identical" {
  expect read_split(:publishers, [publisher("Acme", "60"), publisher("Acme", "40")]) succeeds
  expect read_split(:publishers, [
    publisher("Acme", "50"),
    publisher("Acme", "50", society: "BMI"),
  ]) succeeds
}
