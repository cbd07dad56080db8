import /src/testing/helpers { errors_in }

test "Java's frames have their files without debugging information" {
  place = each("Unknown Source", "A.java")
  expect errors_in([
    "java.lang.RuntimeException: x",
    "\tat jdk.proxy2/app.$Proxy12.f(Unknown Source)",
    "\tat app.B$$Lambda$14/0x0000000800c03000.run(Unknown Source)",
    "\tat app.B$MockitoMock$1407.f(Unknown Source)",
    "\tat net.A$Inner.f({place})",
  ]) == ["net/A.java => java.lang.RuntimeException: x / at net.A$Inner.f({place})"]
}
