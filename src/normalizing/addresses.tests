import /src/testing/helpers { normalized }

expect normalized("<Job object at 0x7fef4fda4870>") == "<Job object at <address>>"

expect normalized("[a.Job@1f, Größe@2e, $Proxy3@4d]: Job@5c.")
  == "[a.Job@<address>, Größe@<address>, $Proxy3@<address>]: Job@<address>."

test "a mock and a Java lambda lose their addresses" {
  expect normalized("<Mock name='db' id='140066240164944'>") == "<Mock name='db' id=<address>>"
  expect normalized("net.A$$Lambda$1/0x00007fd3dc000a08@7344699f failed") == "net.A$$Lambda failed"
  expect normalized("<User id='12'>") == "<User id='12'>"
}

test "a whole word of 0x and ten to twelve hex digits is an address, and no other" (
  picks: [u8; 20],
) {
  hex = picks.map(pick => "{"0123456789abcdefABCDEF".char_list()[Int(pick) % 22]}").join("")
  for size in 0..=20 {
    number = "0x{hex[..size]}"
    shown = if 10 <= size <= 12 { "<address>" } else { number }
    for whole in [
      "#",
      "got \{# #}.",
      "(*T)(#)",
      "p=#,",
      "&#",
      "*#?",
      "<#>",
      "@# x",
      "-#",
      "“#”",
      "#.",
    ] {
      expect normalized(whole.replace("#", number)) == whole.replace("#", shown)
    }

    for piece in [
      "1#", "x#", "é#", "0x#", "#g", "#_a", "#.bin", "#-a", "id-#", "obj/#", "| f(#);",
    ] {
      expect normalized(piece.replace("#", number)) == piece.replace("#", number)
    }
  }
}
