fn read(text: Str) -> Factor { parse(text) else panic("not a factor") }

test "a factor is put in lowest terms, however it's typed" {
  (typed, shown) = each(
    ("2", "2"),
    ("+1", "1"),
    ("-6/4", "-3/2"),
    (" − 1 / 2 ", "-1/2"),
    ("8/004", "2"),
    ("999999999999/7", "142857142857"),
  )

  expect "{read(typed)}" == shown
}

test "anything but a short fraction that isn't zero is refused" {
  expect parse(each("", "-", "0", "0/3", "1/0", "1/", "/2", "1/-2", "--1", "-+1", "1/2/3")) is none
  expect parse(each("0.5", "1e3", "pi", "2i", "1 1/2", "1000000000000", "1/1000000000000")) is none
}

test "a product is exact, far beyond what a machine's numbers hold" {
  var product = Factor.one()
  for _ in 0..5 { product = product.times(read("-1000000007/3")) }
  expect "{product}" == "-1000000035000000490000003430000012005000016807/243"
  expect Factor.read("{product}") == product
  expect product.times(product.inverse()) == Factor.one()
}

test "products and inverses match small arithmetic" (a: i8, b: u8, c: i8, d: u8) {
  first = parse("{a}/{b}") else return
  second = parse("{c}/{d}") else return
  expect first.times(second) == read("{Int(a) * c}/{Int(b) * d}")
  expect first.inverse() == read("{Int(a) * b}/{Int(a) * a}")
  expect first.equals(second) == (Int(a) * d == Int(c) * b)
}

test "spaces, zeros and either minus sign leave a fraction's value alone" (above: u32, below: u32) {
  if above == 0 or below == 0 { return }
  (sign, plain_sign) = each(("", ""), ("+", ""), ("-", "-"), ("−", "-"))
  (gap, zeros) = (each("", " ", "\t "), each("", "00"))
  typed = "{gap}{sign}{gap}{zeros}{above}{gap}/{gap}{zeros}{below}{gap}"
  expect read(typed) == read("{plain_sign}{above}/{below}") and reads_back(read(typed))
}

test "a power is a repeated product, of the inverse if it's negative" (above: i8, below: u8) {
  base = parse("{above}/{below}") else return
  var product = Factor.one()
  for count in 0..=9 {
    expect base.power(count) == product and base.power(-count) == product.inverse()
    product = product.times(base)
  }
}
