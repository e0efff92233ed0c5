// Reads the list of new prices: a CSV file with a row for all that each product's label should say.
import csv
import ./terms { Offer, Prices, Quantity, Terms }

type Amount = Decimal(2)
type Price = Amount where it >= 0, "can't be negative"
type Product = Text where not it.is_blank(), "can't be blank"

data Row is csv.Csv {
  product: Product,
  price: Price,
  offer: Text?,
  offer_quantity: Quantity?,
  offer_price: Price?,
}

pub data BadRow { line: Int, problem: Text }

pub BadRow is Shown {
  fn text(self) -> Text { "line {@line}: {@problem}" }
}

fn Row.offers(self, line: Int) -> List<Offer> {
  match (@offer, @offer_quantity, @offer_price) {
    (none, none, none) => []
    (some(name), some(quantity), some(price)) => [Offer { name, quantity, cents: price.units }]
    else => fail BadRow { line, problem: "an offer needs a name, a quantity and a price" }
  }
}

pub fn parse(text: Str) -> Prices {
  // So the order of a device's offers can't matter when `==` compares its terms with these.
  claim if succeeds {
    every _, wanted in result { wanted.offers.size <= 1 }
  }

  var rows = csv.named_reader(text, ',')
  for column in csv.column_names<Row>() {
    if not rows.names.has(column) {
      fail BadRow { line: 1, problem: "there's no {column} column" }
    }
  }

  var prices: Prices = Map(), offers_by_name = Map<Text, Offer>()
  while rows.next() {
    if rows.row.all(cell => cell.is_blank()) { continue }
    line = rows.line
    row = rows.decode<Row>(csv.RecordOptions { trim_cells: true })
    if prices.has(row.product) {
      fail BadRow { line, problem: "{row.product} is listed twice" }
    }

    offers = row.offers(line)
    for offer in offers {
      if offers_by_name.get_or_insert(offer.name, offer) != offer {
        fail BadRow { line, problem: "the offer {offer.name} has other terms on an earlier line" }
      }
    }

    prices[row.product] = Terms { cents: row.price.units, offers }
  }

  prices
}
