// Fake stores that follow DEVICES.md, and fail a test at the moment that a shopper could be
// overcharged. They share no code with the program, so that one slip can't change both.
import json { Json }
import server/scenarios { FakeResponse, PeerRequest, Peers }

pub const shopping_time = 60s

pub data Deal { name: Text, quantity: Int, cents: Int }
pub data Tag { cents: Int, offers: List<Deal> = [] }
data Picture { revision: Int, terms: Tag }
data Message is Json { label: Text, product: Text, screen: Picture }
data Listed is Json { id: Text, product: Text, place: Text, confirmed: Picture? }
data Till is Json { revision: Int, prices: Map<Text, Tag> }
data TillUpdate is Json { replaces: Int, revision: Int, prices: Map<Text, Tag> }

pub const yogurt: Deal = Deal { name: "Yogurt", quantity: 3, cents: 200 }

// A mute label changes what it shows, but never says so.
pub type Radio =
  | works
  | slow(Duration)
  | drops(messages: Int)
  | loses(confirmations: Int)
  | mute
  | dead

// How a device lists a product's offers. Sorting is by name, and then by quantity.
pub type Order = as_written | sorted | reverse_sorted

fn Tag.put_in(edit self, order: Order) {
  if order is :as_written { return }
  @offers.sort_by(deal => (deal.name[..], deal.quantity))
  if order is :reverse_sorted { @offers.reverse() }
}

data FakeLabel { listed: Listed, showing: Picture?, radio: Radio = :works }
data CartItem { product: Text, tag: Tag, paid_by: Moment }

// The register answers one write or check with 503, after it has answered `after` of them. The
// other is replaced with its prices just before the retry.
pub data Swap { register: Text, other: Text, after: Int }

type FakeStore {
  tills: Map<Text, Till>,
  labels: Map<Text, FakeLabel>,
  jammed_tills: Set<Text> = Set(),
  accepted_keys: Set<(Text, Text)> = Set(),  // by register
  orders: Map<Text, Order> = Map(),          // by device
  lists_labels: Bool = true,
  swap: Swap? = none,

  // By register and product. The program isn't to blame for these prices until it next sets them.
  set_by_hand: Set<(Text, Text)> = Set(),
  in_the_air: List<(Moment, Message)> = [],
  carts: List<CartItem> = [],
}

// Each product has a label that has confirmed what both registers charge, and tea has a second one.
fn FakeStore.new() -> FakeStore {
  prices: Map<Text, Tag> = Map.of_pairs([
    ("milk", Tag { cents: 200, offers: [] }),
    ("tea", Tag { cents: 300, offers: [] }),
    ("peach", Tag { cents: 85, offers: [yogurt] }),
    ("plum", Tag { cents: 85, offers: [yogurt] }),
  ])
  till = Till { revision: 1, prices }
  var store = FakeStore { tills: Map.of_pairs([("1", till), ("2", till)]), labels: Map() }
  for (id, product, place) in [
    ("L1", "milk", "aisle 1"),
    ("L2", "tea", "aisle 2"),
    ("L2b", "tea", "aisle 2"),
    ("L3", "peach", "aisle 3"),
    ("L4", "plum", "aisle 4"),
  ] {
    store.hang(id, product, place, prices[product])
  }

  store
}

// Adds or replaces a label that has confirmed `tag`, or is blank.
fn FakeStore.hang(edit self, id: Str, product: Str, place: Str, tag: Tag?) {
  showing = tag.map(terms => Picture { revision: 1, terms })
  listed = Listed { id, product, place, confirmed: showing }
  @labels[id] = FakeLabel { listed, showing }
}

// All that a shopper who's paying now may have read on a label.
fn FakeStore.promises(self, now: Moment) -> List<CartItem> {
  @carts.filter(item => item.paid_by > now) + @labels.filter_map((_, label) => {
    CartItem { product: label.listed.product, tag: (try label.showing).terms, paid_by: now }
  })
}

fn FakeStore.expect_no_overcharge(self, now: Moment) {
  for promise in @promises(now) {
    for name, till in @tills {
      if @set_by_hand.has((name, promise.product)) { continue }
      charged = till.prices.get(promise.product) else continue
      expect charged.cents <= promise.tag.cents
      for deal in promise.tag.offers { expect charged.offers.has(deal) }
    }
  }
}

fn FakeStore.deliver(edit self, message: Message, now: Moment) {
  edit label = @labels.get(message.label) else return
  if label.radio is :dead or label.listed.product != message.product { return }
  if label.radio is :drops(count) and count > 0 {
    label.radio = :drops(count - 1)
    return
  }

  if label.showing is some(before) {
    if before.revision >= message.screen.revision {
      label.confirm()
      return
    }

    @carts.push(CartItem {
      product: message.product,
      tag: before.terms,
      paid_by: now + shopping_time,
    })
  }

  label.showing = message.screen
  label.confirm()
}

fn FakeLabel.confirm(edit self) {
  match @radio {
    :mute => {}
    :loses(count) if count > 0 => @radio = :loses(count - 1)
    else => @listed.confirmed = @showing
  }
}

// The new register starts with the prices and the revision of `model`.
fn FakeStore.replace_till(edit self, name: Str, model: Str) {
  @tills[name] = @tills[model]
  @accepted_keys.retain(((register, _)) => register != name)
}

fn FakeStore.update_till(edit self, name: Str, request: PeerRequest) -> FakeResponse {
  key = request.header("idempotency-key") else return FakeResponse { status: 400 }
  if @jammed_tills.has(name) { return FakeResponse { status: 500 } }
  if edit @swap is some(swap) and swap.register == name {
    swap.after -= 1
    if swap.after == -1 { return FakeResponse { status: 503 } }
    if swap.after == -2 { @replace_till(copy swap.other, name) }
  }

  if @accepted_keys.has((name, key)) { return FakeResponse {} }

  update = json.try_decode<TillUpdate>(request.body) else panic("a malformed update")
  advertised = @promises(request.at).flat_map(promise => promise.tag.offers)
  edit till = @tills[name]
  if update.replaces != till.revision { return FakeResponse { status: 409 } }

  is_a_check = update.prices.is_empty() and update.revision == till.revision
  expect update.revision > till.revision or is_a_check
  till.revision = update.revision
  for product, tag in update.prices {
    // No product loses an offer that's advertised, even on another product's label.
    for deal in (till.prices.get(product) else tag).offers {
      expect tag.offers.has(deal) or not advertised.has(deal)
    }

    till.prices[product] = tag
    _ = @set_by_hand.swap_remove((name, product))
  }

  @accepted_keys.add((name, key))
  FakeResponse {}
}

fn FakeStore.queue_screens(edit self, request: PeerRequest) -> FakeResponse {
  for message in json.try_decode<List<Message>>(request.body) else panic("malformed screens") {
    delay = if @labels.get(message.label)?.radio is some(:slow(time)) { time } else { 0s }
    @in_the_air.push((request.at + delay, message))
  }

  FakeResponse { status: 202 }
}

fn FakeStore.run_radio(edit self, now: Moment) {
  for (due, message) in replace(edit @in_the_air, []) {
    if due <= now { @deliver(message, now) } else { @in_the_air.push((due, message)) }
  }
}

fn FakeStore.read_till(self, name: Str) -> Till {
  var till = copy @tills[name]
  for _, edit tag in till.prices { tag.put_in(@orders.get(name) else :as_written) }
  till
}

fn FakeStore.read_labels(self) -> List<Listed> {
  if not @lists_labels { return [] }

  var labels: List<Listed> = @labels.map((_, label) => label.listed)
  for edit label in labels {
    if edit label.confirmed is some(picture) {
      picture.terms.put_in(@orders.get("gateway") else :as_written)
    }
  }

  labels
}

fn FakeStore.respond(edit self, device: Str, request: PeerRequest) -> FakeResponse {
  @run_radio(request.at)
  response = match request.route {
    ["GET", "prices"] => FakeResponse { body: json.encode(@read_till(device)) }
    ["POST", "prices"] => @update_till(device, request)
    ["GET", "labels"] => FakeResponse { body: json.encode(@read_labels()) }
    ["POST", "screens"] => @queue_screens(request)
    else => FakeResponse { status: 404 }
  }

  @run_radio(request.at)
  @expect_no_overcharge(request.at)
  response
}

// A peer is named for its store and device: north-1, north-2 or north-gateway.
pub shared type FakeStores { stores: Map<Text, FakeStore> }

pub fn FakeStores.new() -> FakeStores {
  FakeStores { stores: Map.of_pairs([("north", FakeStore.new()), ("south", FakeStore.new())]) }
}

pub FakeStores is Peers {
  fn respond(edit self, request: PeerRequest) -> FakeResponse {
    (store, some(device)) = request.peer.cut('-') else panic("an unknown peer")
    @stores[store].respond(device, request)
  }
}

pub fn FakeStores.set_radio(edit self, label: Str, radio: Radio) {
  @stores["north"].labels[label].radio = radio
}

// The device is "1", "2" or "gateway".
pub fn FakeStores.set_order(edit self, device: Str, order: Order) {
  @stores["north"].orders[device] = order
}

// While the gateway lists none, the labels stay on the shelves as they were.
pub fn FakeStores.list_labels(edit self, is_on: Bool) { @stores["north"].lists_labels = is_on }

// The register can still be read, but fails every write.
pub fn FakeStores.jam_register(edit self, name: Str) { @stores["north"].jammed_tills.add(name) }

pub fn FakeStores.mend_register(edit self, name: Str) {
  _ = @stores["north"].jammed_tills.swap_remove(name)
}

pub fn FakeStores.set_by_hand(edit self, register: Str, product: Str, cents: Int) {
  tag = Tag { ..@stores["north"].tills[register].prices[product], cents }
  @set_terms_by_hand(register, product, tag)
}

pub fn FakeStores.set_terms_by_hand(edit self, register: Str, product: Str, tag: Tag) {
  edit store = @stores["north"]
  store.set_by_hand.add((register, product))
  edit till = store.tills[register]
  till.prices[product] = tag
  till.revision += 1
}

// For setting up a store, since it leaves nothing in the carts.
pub fn FakeStores.clear_shelves(edit self) { @stores["north"].labels = Map() }

// Adds or replaces a label that has confirmed `tag`, whatever the registers charge, or is blank.
pub fn FakeStores.hang_by_hand(edit self, id: Str, product: Str, place: Str, tag: Tag?) {
  edit store = @stores["north"]
  store.hang(id, product, place, tag)
  for register in store.tills.keys() { store.set_by_hand.add((register, product)) }
}

// The register keeps its prices, as if they'd been copied over, but not its revision.
pub fn FakeStores.reset_register(edit self, name: Str) { @stores["north"].tills[name].revision = 0 }

pub fn FakeStores.replace_register(edit self, name: Str, model: Str) {
  @stores["north"].replace_till(name, model)
}

pub fn FakeStores.plan_swap(edit self, take swap: Swap?) { @stores["north"].swap = swap }

pub fn FakeStores.has_swapped(self) -> Bool {
  @stores["north"].swap is some(swap) and swap.after < -1
}

pub fn FakeStores.set_register_revision(edit self, name: Str, revision: Int) {
  @stores["north"].tills[name].revision = revision
}

pub fn FakeStores.set_label_revision(edit self, id: Str, revision: Int) {
  edit label = @stores["north"].labels[id]
  shown = label.showing else panic("a blank label")
  label.showing = Picture { ..shown, revision }
  label.listed.confirmed = label.showing
}

pub fn FakeStores.forget(edit self, register: Str, product: Str) {
  _ = @stores["north"].tills[register].prices.swap_remove(product)
}

// A new label, which is blank until it gets a screen.
pub fn FakeStores.link(edit self, id: Str, product: Str) {
  edit store = @stores["north"]
  store.hang(id, product, "aisle 1", none)
  store.in_the_air.retain(((_, message)) => message.label != id)
}

// Someone else sends the label a screen, with the lowest revision that it takes.
pub fn FakeStores.show_by_hand(edit self, id: Str, tag: Tag) {
  edit store = @stores["north"]
  edit label = store.labels[id]
  label.showing = Picture { revision: (label.showing?.revision else 0) + 1, terms: tag }
  label.listed.confirmed = label.showing
  for register in store.tills.keys() { store.set_by_hand.add((register, label.listed.product)) }
}

pub fn FakeStores.take_down(edit self, id: Str, now: Moment) {
  edit store = @stores["north"]
  label = store.labels.swap_remove(id) else panic("an unknown label")
  picture = label.showing else return
  paid_by = now + shopping_time
  store.carts.push(CartItem { product: label.listed.product, tag: picture.terms, paid_by })
}

// A request's time is by the program's clock, but moving that doesn't move a shopper or a screen.
pub fn FakeStores.allow_for_clock_jump(edit self, by: Duration) {
  edit store = @stores["north"]
  for edit item in store.carts { item.paid_by += by }
  for edit sent in store.in_the_air { sent.0 += by }
}

fn summarize(tags: [Tag]) -> Text {
  texts = tags.map(tag => {
    "{tag.cents}" + tag.offers.map(deal => " {deal.quantity}/{deal.cents}").sorted().join("")
  })

  Set.of(texts).keys().join(" or ")
}

// What the registers charge, as in "85 3/200", or "200 or 210" if they differ.
pub fn FakeStores.charged(self, product: Str, store: Str = "North") -> Text {
  summarize(@stores[store.lower_ascii()].tills.map((_, till) => till.prices[product]))
}

// What the labels show, in the same form.
pub fn FakeStores.shown(self, product: Str, store: Str = "North") -> Text {
  labels =
    @stores[store.lower_ascii()].labels.values().filter(label => label.listed.product == product)
  if labels.any(label => label.showing is none) { return "blank" }
  summarize(labels.filter_map(label => label.showing?.terms))
}

// All that the registers and the labels hold for the product, to see whether any of it changes.
pub fn FakeStores.snapshot(self, product: Str) -> Text {
  store = @stores["north"]
  tags = store.tills.filter_map((_, till) => till.prices.get(product).map(tag => copy tag))
  labels = store.labels.values().filter(label => label.listed.product == product)
  "{tags} {labels.filter_map(label => label.showing)}"
}

// The names of the offers that any register has for the product.
pub fn FakeStores.offers(self, product: Str) -> Set<Text> {
  tags = @stores["north"].tills.map((_, till) => till.prices[product])
  Set.of(tags.flat_map(tag => tag.offers.map(deal => deal.name)))
}

// What each register charges for one item.
pub fn FakeStores.item_prices(self, product: Str) -> List<Int> {
  @stores["north"].tills.map((_, till) => till.prices[product].cents)
}
