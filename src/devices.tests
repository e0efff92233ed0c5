import web
import ./samples { label, price, three_for_two }

fn lane() -> Register { Register.new("1", web.site("http://lane.example"), 2m) }

test "a write is repeated with the same key until the register answers" {
  var http = web.FakeHttp { replies: [web.reply(500), web.reply(503), web.reply(200)] }
  with Http = edit http { lane().set_prices(Map.of_pairs([("milk", price(90))]), 4, 9) }

  expect http.sent.size == 3
  expect http.sent[0].header("idempotency-key") == http.sent[2].header("idempotency-key")
}

test "a refused write means that someone else has changed the register" {
  var http = web.FakeHttp { replies: [web.reply(503), web.reply(409)] }
  with Http = edit http {
    expect lane().set_prices(Map(), 4, 9) fails DeviceError {
      device: "register 1",
      problem: :changed_by_another,
    }
  }
}

test "a check of a register names no prices, and leaves its revision as it was" {
  var http = web.FakeHttp { replies: [web.reply(200)] }
  with Http = edit http { lane().check_unchanged(4) }

  expect http.sent.size == 1
  expect http.sent[0].body.utf8() == `{"replaces":4,"revision":4,"prices":{}}`
}

test "a book with a price that isn't in whole cents is refused" {
  body =
    `{"revision":1,"prices":{"milk":{"cents":CENTS}}}`.replace("CENTS", each("1.5", "-1", "null"))
  with Http = web.FakeHttp { replies: [web.reply(200, body)] } {
    expect lane().read_book() fails DeviceError { problem: :failed(_), .. }
  }
}

test "labels are read with what they've confirmed" {
  body = """
    [\{"id": "a", "product": "plum", "place": "", "confirmed": null},
     \{"id": "plum", "product": "plum", "place": "aisle 1", "confirmed": \{"revision": 1, "terms":
       \{"cents": 85, "offers": [\{"name": "Yogurt", "quantity": 3, "cents": 200}]}}}]
    """
  with Http = web.FakeHttp { replies: [web.reply(200, body)] } {
    shelves = Gateway.new(web.site("http://gateway.example"), 2m).read_shelves()
    expect shelves.labels_of("plum") is [blank, shown]
      and blank.confirmed is none
      and shown == label("plum", price(85, [three_for_two]))
  }
}

test "a revision that leaves no room for the next one is refused" {
  body = `{"revision":9223372036854775807,"prices":{}}`
  with Http = web.FakeHttp { replies: [web.reply(200, body)] } {
    expect lane().read_book() fails DeviceError { problem: :failed(_), .. }
  }
}

// A reply with no length, whose end is only marked by the connection closing.
fn until_close(body: [u8]) -> web.SendResult {
  :response(web.Response { status: 200, body: copy body, maybe_truncated: true })
}

test "a reply that breaks off is asked for again" {
  var http = web.FakeHttp { replies: [until_close(`[{"id":`), until_close("[]")] }
  with Http = edit http {
    _ = Gateway.new(web.site("http://gateway.example"), 2m).read_shelves()
  }

  expect http.sent.size == 2
}

test "wherever a reply breaks off, and however often, the whole one is read" {
  body = `{"revision":4,"prices":{"milk":{"cents":90}}}`
  broken = List.filled(each(1, 6), until_close(body.bytes[..each(0..body.size)]))
  with Http = web.FakeHttp { replies: broken + [until_close(body)] } {
    expect lane().read_book() == Book { revision: 4, prices: Map.of_pairs([("milk", price(90))]) }
  }
}

test "a device whose replies always break off is tried for its timeout, and no longer" {
  started = Clock.monotonic()
  with Http = web.FakeHttp { replies: List.filled(100, until_close(`{"revision":`)) } {
    expect lane().read_book() fails DeviceError { problem: :failed(_), .. }
  }

  expect 100s <= Clock.monotonic() - started <= 2m
}
