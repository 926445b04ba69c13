import ./fixtures { exchange_of }

test "a proposal names a revision, and two or three nurses with their shifts" {
  duties = each("a x b y", "a x b y c z")
  proposal = Proposal { revision: 7, exchange: exchange_of(duties) }
  expect parse("SWAP 7 {duties}") == :swap(proposal)
  expect parse("CHECK  7 {duties}\n") == :check(proposal)
}

test "a listing of shifts may name the one to start from" {
  expect parse("SHIFTS ann") == :shifts("ann", none)
  expect parse("SHIFTS ann mon") == :shifts("ann", "mon")
}

test "a search names a nurse and their shift, and may name the colleague to start from" {
  duty = Duty { nurse: "ann", shift: "mon" }
  expect parse("FIND ann mon") == :find(duty, none)
  expect parse("FIND ann mon h") == :find(duty, "h")
  expect parse(each("FIND ann", "FIND ann mon h z")) fails :command
  expect parse("FIND ann mon H") fails :bad_name
}

test "a malformed request says what's wrong with it" {
  expect parse(each("", "SWAP", "swap 1 a x b y")) fails :command
  expect parse("SWAP {each("one", "-1", "9223372036854775807")} a x b y") fails :revision
  expect parse("SWAP 1 Ann x b y") fails :bad_name
  expect parse(
    "SWAP 1 {each("", "a x", "a x b y c", "a x a y", "a w b x c y d z")}"
  ) fails :exchange
}

test "no text makes the parser panic" (words: List<Text>) {
  _ = parse("SWAP 1 {words.join(" ")}") catch _ { return }
}

test "a gift names a revision, a nurse with their shift, and someone else" {
  expect parse("GIVE 7 a x b") == :swap(Proposal { revision: 7, exchange: exchange_of("a x b") })
  expect parse("GIVE 7 a x a") fails :gift
  expect parse("GIVE {each("7 a x", "7 a x b y", "a x b")}") fails :command
  expect parse("GIVE -1 a x b") fails :revision
  expect parse("GIVE 7 a x Bob") fails :bad_name
  expect parse("{each("SWAP", "CHECK")} 7 a x b") fails :exchange
}
