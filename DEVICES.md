# What the devices have to do

Each store has one or more registers, and a gateway that reaches its labels by radio. They take JSON
over HTTP or HTTPS, with no sign-in. The promises in README.md depend on the rules here.

A product's **terms** are its price and its offers, in whole cents:

    {"cents": 85, "offers": [{"name": "Yogurt", "quantity": 3, "cents": 200}]}

A register or a gateway may list the offers in any order, and needn't keep the order that it was sent.

A **revision** is a whole number of up to 2^52. A run starts from the time in milliseconds since 1970,
or from above the revisions that it reads if they're higher. A run with a journal skips some at each
write.

## A register

Products with an equal offer (name, quantity and cents) can be mixed in it. During a change, a
product may have several offers. The register charges the cheapest total that the terms allow, and
so ignores an offer that would cost more than the single items.

`GET /prices` returns every product's terms, and a revision:

    {"revision": 4, "prices": {"milk": {"cents": 209, "offers": []}}}

`POST /prices` sets the terms of the products that it names, all at once, and the revision:

    {"replaces": 4, "revision": 5, "prices": {"milk": {"cents": 189, "offers": []}}}

- It answers 2xx only once the prices are in force, and would survive a restart.
- A repeat of a request that it accepted, which has the same `idempotency-key` header, gets 2xx and
  changes nothing.
- Otherwise, unless its revision equals `replaces`, it answers 409 and changes nothing.
- Anything else that changes its prices raises its revision too.
- One that's replaced or reset has to start with the prices that it last had, or those of another
  register in the store, since only the registers know what a silent label may be showing.
- It starts from the revision that goes with the prices that it's given, so that the next run's screens
  outrank any that are still on their way.
- A request may name no products, and have a `revision` equal to `replaces`. A run sends that after each
  write and at each check of the labels, to learn whether anything else has changed the register.

## The gateway

`GET /labels` returns every label on the shelves, working or not, with the last screen that the label
itself confirmed:

    [{"id": "L1", "product": "milk", "place": "aisle 1",
      "confirmed": {"revision": 3, "terms": {"cents": 209, "offers": []}}}]

`POST /screens` queues screens, and answers 2xx at once:

    [{"label": "L1", "product": "milk",
      "screen": {"revision": 5, "terms": {"cents": 189, "offers": []}}}]

- The gateway drops a screen that's already in its queue. A run sends every unconfirmed screen again at
  each check, which would clog a slow radio that sent each copy.
- A screen may arrive late, twice, out of order or never, and its confirmation may be lost.
- A label takes a screen only for its own product, and only with a higher revision than it shows.
- It confirms what it shows each time that a screen for its product arrives, even one that it doesn't
  take. That's how a run recovers a lost confirmation.
- A label that has just been linked to a product is blank, and its `confirmed` is null. It takes no
  screen that was sent before then, since it has no revision by which to refuse an old one.
- A label leaves the list only after it has left the shelf.
