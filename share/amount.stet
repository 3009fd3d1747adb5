// Amounts of coverage, in whole dollars.

// The upper limit is far above any real policy, and keeps sums from overflowing.
pub type Dollars = Int where 1 <= it <= 100_000_000_000

// A field shows one as $1,000,000, since a missing zero is hard to see without the commas.
pub data Amount { dollars: Dollars }

pub Amount is Shown {
  fn text(self) -> Text { "${@dollars.with_commas()}" }
}

pub Amount is FromText {
  misfit = "must be whole dollars, such as $1,000,000"

  fn read(text: Str) -> Amount? {
    typed = text.trim().strip_prefix("$") else text.trim()
    dollars = try Dollars.of(try typed.replace(",", "").to_int())

    // With a misplaced comma, as in 1,000,00, there's no telling what was meant.
    if typed == "{dollars}" or typed == dollars.with_commas() { Amount { dollars } } else { none }
  }
}

test "an amount may have a dollar sign and commas" {
  expect Amount.read(each("1500000", "1,500,000", " $1,500,000 ")) == Amount { dollars: 1_500_000 }
}

test "an amount that could be misread is refused" {
  expect Amount.read(each("", "$", "0", "-5", "1,000,00", "1.000", "2m", "100000000001")) is none
}

test "an amount reads back as it's shown" (amount: Amount) {
  expect Amount.read("{amount}") == amount
}
