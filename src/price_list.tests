import ./samples { price, three_for_two }

const header = "product,price,offer,offer_quantity,offer_price\n"

fn problem_in(text: Str) -> Text {
  _ = parse(text) catch e { return "{e}" }
  "no problem"
}

test "prices are read as whole cents, past spaces and blank rows" {
  prices = parse("{header}milk,1.9,,,\n,,,,\n peach , 0.85 , Yogurt , 3 , 2\r\ntea,3, , , \n")
  expect prices == Map.of_pairs([
    ("milk", price(190)),
    ("peach", price(85, [three_for_two])),
    ("tea", price(300)),
  ])
}

test "any price reads back as it's printed" (cents: u32) {
  expect parse("{header}milk,{price(cents).describe()},,,").values() == [price(cents)]
}

test "a price that isn't a whole number of cents is refused" {
  cell = each("1.999", "-0.01", "", "free", "99999999999999999999")
  expect parse("{header}milk,{cell},,,") fails csv.RecordError { column: "price", line: 2, .. }
}

test "a row needs a product, and an offer needs several items" {
  expect parse("{header} ,1,,,") fails csv.RecordError { column: "product", .. }
  expect parse("{header}a,1,Deal,1,1") fails csv.RecordError { column: "offer_quantity", .. }
}

test "a list that's incomplete or contradicts itself is refused" {
  expect problem_in("product,price\n") == "line 1: there's no offer column"
  expect problem_in("") == "line 1: there's no product column"
  expect problem_in("{header}a,1,,,\na,1,,,") == "line 3: a is listed twice"
  expect problem_in("{header}a,1,Deal,2,")
    == "line 2: an offer needs a name, a quantity and a price"
  expect problem_in("{header}a,1,Deal,2,1.50\nb,1,Deal,2,1.60")
    == "line 3: the offer Deal has other terms on an earlier line"
}
