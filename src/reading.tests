fn could_be(notation: Str, text: Str) -> Bool {
  (parse(notation) else panic("bad notation")).matches(text)
}

test "case and separators are ignored" {
  expect could_be("kt-24 0/1.", "KT2401")
  expect not could_be("KT2401", "KT2402")
}

test "separators are ignored around brackets, and in a doubtful guess" {
  expect "{parse("1-3[4]-[6]./7-9(-8.)") else panic("bad notation")}" == "13[4][6]79(8)"
}

test "an unreadable or a doubtful mark stands for any one character" {
  notation = each("K?1", "K(8)1")
  expect could_be(notation, each("K81", "K01", "KZ1"))
  expect not could_be(notation, each("K1", "K881", "K82"))
}

test "brackets allow only the characters in them" {
  expect could_be("K[38b]", each("K3", "K8", "KB"))
  expect not could_be("K[38b]", "K0")
}

test "O also allows 0, and I also allows 1, but no other character allows another" {
  for typed in chars.alphabet.chars {
    for real in chars.alphabet.chars {
      fits = typed == real or (typed, real) is ('O', '0') | ('I', '1')
      for notation in ["{typed}", "[{typed}]", "*{typed.lower_ascii()}"] {
        expect could_be(notation, "{real}") == fits
      }
    }
  }
}

test "a span that takes in O or I allows its digit" {
  expect could_be("[H-J][n-p]", each("10", "IO", "HP"))
  expect not could_be("[A-H/J-N/P-Z]", each("0", "1"))
}

test "a missing stretch has any length, but the marks on its two sides can't overlap" {
  expect could_be("K1*12", each("K112", "K1X12", "K100012"))
  expect not could_be("K1*12", each("K12", "K1121", "XK112"))
  expect could_be("*", "K1")
}

test "bad notation is refused" {
  expect parse(each("", " - ", "*1*", "[]", "[38", "[3?]", "(12)", "()", "(1", "1]", "é")) is none
  mark = each("1", "[0-9A-Z]")
  expect parse(mark.repeat(32)) is not none
  expect parse(mark.repeat(33)) is none
}

test "a reading is shown in notation that reads back the same" (picks: List<u8>) {
  pieces: List<Text> = ["k", "7", "?", "*", "[83]", "(b)", "-", "[", "]"]
  reading = parse(picks.map(pick => pieces[Int(pick) % pieces.size]).join("")) else return
  expect parse("{reading}") == reading
}
