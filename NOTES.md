# Notes

## Rules that must always hold

1. I'm never charged more than any label for that product might be showing.
2. A price doesn't rise until every label has confirmed it and I've had the whole grace period to check
   out, however many runs that period is spread over.
3. An offer is honored, on all of its products, while any label advertises it, and for the whole grace
   period after that, in the same way.
4. The rules above survive a crash, a message that arrives late and a second run at the same time.
5. A change that the report calls completed is on every register and every label, and every other
   change is in the report too. It never says that a label hasn't confirmed when the run saw it confirm
   this run's screen or a later run's at its last check.
6. A dead label holds up only its own product and those that share an offer with it. A broken store
   holds up no other store.
7. If a store could be read, every overcharge found there on an unlisted or refused product is in the
   report, and the run doesn't exit with 0. A label that every register honors is never among them, and
   reporting one changes nothing at any register or label.
8. A remembered change is never lost, even through crashes or runs at the same time. It stays until a
   later row replaces it, or it's forgotten by the rules below, and it's dropped only if someone else
   really changed its product's terms. That needs the journal's files to be left alone while a run is going.
9. A carried change never replaces a price that I listed later with that journal.
10. The order in which a device lists offers never changes what's completed, held, dropped or
    forgotten, or how long anything waits.
11. A run never sends a register or a label anything for a product that's over its limit in that store,
    and always reports it. It never says that of one that's within the limit at every register. That goes
    by each reading of the store.
12. Leaving `--max-change` off a run, or shortening its `--grace`, never weakens what a change that it
    only carries was listed with.
13. No label is sent a price, and nothing is called completed, on the word of a register that was replaced
    while another's write was being retried.
14. My list is remembered by all of its stores or by none, whenever the run is cut off.

## Other rules

Input:

- A list is refused if it names a product twice, or gives one offer name two sets of terms. An offer is
  for at least two items. A price may be 0.00.
- A stores file with no stores is bad input, and so is a store with no registers.
- A product that no register in a store knows is skipped there. Whether it's listed or carried, it's an
  error only if no store sells it. If just some of a store's registers lack it, they're given it.

Offers:

- A row doesn't go ahead if it ends an offer that another product still has, even one that only keeps it
  by being over the limit, since rule 3 comes first. Its group is refused whole, even its cuts. To take
  one product out of an offer, give the others an offer with a new name.
- A label that gets no screen, since its product isn't listed, isn't sold or is over the limit, keeps
  any offer that it advertises from ending. It's listed for replacement at once.
- If several registers have terms that differ only in the order of their offers, they're printed once, in
  the first one's order.

Labels:

- Every listed or carried product's labels have to confirm again, even if its price is the same.
- A cut needs no grace period, but is completed only once its labels have confirmed.
- A label that's linked or goes blank during the grace period starts it again.
- A product with no electronic label never rises, since it may have a paper one. Its price may fall at
  the registers, and either change is reported as held. A dry run doesn't warn of that.
- A label's timeout counts only the waits that follow a screen for it. If it goes blank, it has what's
  left of that time, so one that keeps going blank is in the end listed for replacement, though it may
  first restart the grace period many times.

Devices:

- Labels and registers are checked up to 30 s apart, or more while a device is being retried. So a rise
  may come a minute later than it could.
- If a register or the gateway can't be read, nothing changes in that store. Over HTTPS, a reply with no
  length can't be read unless the device ends TLS before it closes the connection.
- A register that's out of reach during a grace period has until a rise is due to come back. Meanwhile
  no screen is sent and nothing new completes. At any other time it stops its store.
- A gateway that's out of reach for the whole device timeout stops its store, even in a grace period.
- A write only counts once every register has also answered a check after it. One that doesn't stops its
  store, and the change is held. With a journal, it's then carried.
- A store whose revisions have reached 2^52 can't be changed until those devices start again from a
  low one, which has the risk that README.md gives for such a reset.

The report:

- "Completed" is as of the store's last check. A completed change goes back to being held if one of
  its labels is linked or goes blank and doesn't confirm, or if someone else changes it at a register.
- If a later run's screen is on one of a held group's labels, the reason names a label that has
  confirmed neither run's screen. Failing that, it's a product with no label, or an ending offer on a
  screen that isn't the later run's. Otherwise it's `a later run has changed the labels`.
- If someone else stops a run before its first check, the reason is `this run didn't check the labels`.
- A label is overcharged if some register has a higher price than its confirmed screen, or lacks an
  offer that's on it. A blank label, or a register that doesn't know the product, counts for nothing.
- That goes by what the devices said at the start. They aren't all read at one instant, so a product
  that another run is changing just then may be listed wrongly.
- Overcharging comes after any Stopped line, and before the other sections. It has a line for each
  label, sorted as text by product and then by label, which names the first register in the stores file
  that overcharges. A refused product is under Refused too.
- If a gateway lists no labels at the start, the report says so after any Stopped line and before every
  section, and the exit code is 1.

With `--max-change`:

- A product that's over the limit is refused alone, and ties no others together. Its line comes first
  under Refused, in the list's order, with carried ones after the list's own.
- A remembered row keeps its limit in a store until a register there has taken a write for it, even one
  that changes no price. If the other registers didn't take that write, and someone else then writes to
  the one that did, the limit applies again.
- A carried change that's dropped isn't measured.

With a journal:

- A run takes on a store's other remembered changes as rows after its own, sorted as text by product.
- A change is forgotten once a report that calls it completed, refused, not sold or dropped has been
  printed, unless a later run has listed it or is working on it, or this one stopped before it took the
  store over. Until then it's carried, even if nothing is left to do.
- A product with no label is forgotten as soon as a run sees that every register has its terms, unless the
  gateway then lists no labels at all. If that's at the start, it isn't in the report. A rise with no
  label is held by every run until then.
- A carried change is dropped if someone else has changed its terms at a register or on a label, even
  to the old terms, or at a register to the wanted ones. A new screen with the terms that a label last
  confirmed drops it too, unless they're the wanted ones. It then counts as unlisted. Dropped comes
  straight after Refused, and the exit code is 1.
- A blank label, a screen that was already on its way and a register that lacks the product drop
  nothing. Nor do the terms from before or after a write that didn't count.
- A label that's listed again, after its gateway listed none, is compared with what a run last saw of
  it. If no run has seen it since the change was listed, only a screen that outranks that of the run
  that first read the store drops the change.
- A later run takes a store over once it has read it, or as soon as it lists other terms for a
  remembered change. The earlier run then stops, with no advice to run the list again. If it changes
  the store while a later run is reading it, or just before that run's first write, the later run reads
  the store again.
- A reading that another run got in the way of drops nothing. If the store can't be read again, its
  report stands, and the exit code is 1. A dry run's then begins `This plan may be out of date`.
- A change that's carried, or listed again with the same terms, keeps only the grace time that runs have
  watched it wait. If devices answer promptly, a handover loses two minutes at most.
- Every change that the report marks `(carried)` counts toward the longest grace period, even a cut or
  one that's refused. One that's dropped doesn't.
- If a later run lists the same terms with a longer grace period and doesn't take the store over, the
  earlier run reads the store again when that change falls due, and goes by the longer one.
- The grace period starts again for a whole group if any of its changes is new or has other terms, if
  any of its labels is new, has gone blank or hadn't confirmed, or if anything but this journal's runs
  has written to any register in the store.
- A journal that's damaged, or can't be made, read or written, is bad input. If a write fails just
  then, the list may still have been remembered, by all of its stores.
- If writing fails later, that store stops. If it fails after the report, the exit code is 1, and the
  next run reports those changes again.
- A dry run neither makes nor changes the journal, so it doesn't find out whether it can be written.
