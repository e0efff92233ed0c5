# Notes

## Open question

- **Should a row go ahead if it ends an offer that a product over the limit still has?** We say no,
  since rule 3 outranks "every other row goes ahead". The product that's over keeps its old offers, as
  an unlisted one does, so the group that would end one of them is refused too.

## Rules that must always hold

1. I'm never charged more than any label for that product might be showing.
2. A price doesn't rise until every label has confirmed it and I've had the grace period to check out.
3. An offer is honored, on all of its products, while any label advertises it, and for the grace
   period after that.
4. The rules above survive a crash, a message that arrives late and a second run at the same time.
5. A change that the report calls completed is on every register and every label, and every other
   change is in the report too.
6. A dead label holds up only its own product and those that share an offer with it. A broken store
   holds up no other store.
7. If a store could be read, every overcharge found there on an unlisted or refused product is in the
   report, and the run doesn't exit with 0.
8. A label that every register honors is never listed under Overcharging.
9. Reporting an overcharge changes nothing at any register or label.
10. A remembered change is never lost, even through crashes or runs at the same time. It stays until a
    later row replaces it, or it's forgotten by the rules below. That needs the journal's files to be left
    alone while a run is going.
11. A carried change never replaces a price that I listed later with that journal.
12. Carried time never lets a price rise, or an offer end, before shoppers have had the whole grace
    period.
13. A carried change is dropped only if someone else really changed its product's terms.
14. The order in which a device lists offers never changes what's completed, held, dropped or
    forgotten, or how long anything waits.
15. The report never says that a label hasn't confirmed when the run saw it confirm this run's screen
    or a later run's at its last check.
16. A run never sends a register or a label anything for a product that's over its limit in that store,
    and always reports it. That goes by each reading of the store, as below.
17. A product is never said to be over the limit when it's within it at every register.
18. Leaving `--max-change` off a run, or shortening its `--grace`, never weakens what a change that it
    only carries was listed with.
19. No label is sent a price, and nothing is called completed, on the word of a register that was replaced
    while another's write was being retried.
20. My list is remembered by all of its stores or by none, whenever the run is cut off.

## Other rules

- Terms that differ only in the order of their offers are the same. If several registers have them,
  they're printed once, in the first one's order.
- A label is overcharged if some register has a higher price than its confirmed screen, or lacks an
  offer that's on it. A blank label, or a register that doesn't know the product, counts for nothing.
- That goes by what the devices said at the start. They aren't all read at one instant, so a product
  that another run is changing just then may be listed wrongly.
- Overcharging comes after any Stopped line, and before the other sections. It has a line for each
  label, sorted as text by product and then by label, which names the first register in the stores file
  that overcharges. A refused product is under Refused too. These lines hold up nothing.
- A store whose gateway lists no labels at the start isn't clean. Its report says so after any Stopped
  line and before every section, and the exit code is 1. That holds up none of its changes.
- A stores file with no stores is bad input, and so is a store with no registers.
- The grace period is an hour by default.
- One product can't leave an offer while the others keep it. A group that would end an offer that
  another product keeps is refused whole, even its cuts. To drop a product, give the others an offer
  with a new name.
- A product with no electronic label never rises, since it may have a paper one. Its price may fall at
  the registers, and either change is reported as held. A dry run doesn't warn of that.
- A run doesn't undo someone else's change at a register. A change to any product stops that store's
  run, even a harmless one to an unlisted product.
- A label that gets no screen, since its product isn't listed, isn't sold or is over the limit, keeps
  any offer that it advertises from ending. It's listed for replacement at once.
- If a register or the gateway can't be read, nothing changes in that store. Over HTTPS, a reply with no
  length can't be read unless the device ends TLS before it closes the connection.
- A register that's out of reach during a grace period has until a rise is due to come back. Meanwhile
  no screen is sent and nothing new completes. At any other time it stops its store.
- A product that no register in a store knows is skipped there, and is an error only if no store sells
  it. If just some of a store's registers lack it, they're given it.
- A write only counts once every register has also answered a check after it. One that doesn't stops its
  store, and the change is held. With a journal, it's then carried.
- Registers may be replaced or reset, as DEVICES.md says. A run also guards against one that starts
  from a low revision anyway, within the limit that README.md gives.
- A gateway that's out of reach for the whole device timeout stops its store, even in a grace period.
- A store whose revisions have reached 2^52 can't be changed until those devices start again from a
  low one. That's outside DEVICES.md, so it has the same limit.
- If a label shows less than the registers charge when a run starts, they drop to that until it has
  changed.
- A cut needs no grace period, but is completed only once its labels have confirmed.
- "Completed" is as of the store's last check. A completed change goes back to being held if one of
  its labels is linked or goes blank and doesn't confirm, or if someone else changes it at a register.
- If a later run's screen is on one of a held group's labels, the reason names a label that has
  confirmed neither run's screen. Failing that, it's a product with no label, or an ending offer on a
  screen that isn't the later run's. Otherwise it's `a later run has changed the labels`.
- If someone else stops a run before its first check, the reason is `this run didn't check the labels`.
- Every listed product's labels have to confirm again, even if its price is the same.
- A label that's linked or goes blank during the grace period starts it again.
- A label's timeout counts only the waits that follow a screen for it, and not the time spent on a
  register or the gateway. If it goes blank, it has what's left of that time, so one that keeps going
  blank is in the end listed for replacement, though it may first restart the grace period many times.
- Labels and registers are checked up to 30 s apart, or more while a device is being retried. So a rise
  may come a minute later than it could.
- A list is refused if it names a product twice, or gives one offer name two sets of terms. An offer is
  for at least two items. A price may be 0.00.

With `--max-change`:

- A product that's over the limit is refused alone, and ties no others together. Its line comes first
  under Refused, in the list's order, with carried ones after the list's own.
- It counts as refused for Overcharging and for the journal.
- A remembered row keeps its limit in a store until a register there has taken a write for it, even one
  that changes no price. If the other registers didn't take that write, and someone else then writes to
  the one that did, the limit applies again.
- A carried change that someone else has changed is dropped, and isn't measured.
- A run that has to read a store again measures again, and reports by its last reading. So it may refuse
  a product that was within the limit at its first write, which some registers may have taken.

With a journal:

- A run remembers its list for every store, by the store's name, before it calls any device. A row
  replaces any remembered change of that product.
- It takes on a store's other remembered changes as rows after its own, sorted as text by product, and
  the report marks them `(carried)`. One that no store sells is an error, as a listed one is.
- A change is forgotten once a report that calls it completed, refused, not sold or dropped has been
  printed, unless a later run has listed it or is working on it, or this one stopped before it took the
  store over. Until then it's carried, even if nothing is left to do.
- A product with no label is forgotten as soon as a run sees that every register has its terms. If
  that's at the start, it isn't in the report. A rise with no label is held by every run until then.
  While the gateway lists no labels at all, at a run's start or during it, the change stays held and
  carried instead.
- A carried change is dropped if someone else has changed its terms at a register or on a label, even
  to the old terms, or at a register to the wanted ones. It then counts as unlisted. Dropped comes
  straight after Refused, and the exit code is 1. That only holds once a run has read the product in that
  store since it was listed.
- A new screen with the terms that a label last confirmed drops the change too, unless they're the
  wanted ones.
- A blank label, a screen that was already on its way and a register that lacks the product drop
  nothing. Nor do the terms from before or after a write that didn't count.
- A label that's listed again, after its gateway listed none, is compared with what a run last saw of
  it. If no run has seen it since the change was listed, only a screen that outranks that of the run
  that first read the store drops the change.
- A later run takes a store over once it has read it, or as soon as it lists other terms for a
  remembered change. The earlier run then stops, with no advice to run the list again. If it changes
  the store while a later run is reading it, or just before that run's first write, the later run reads
  the store again.
- A reading that another run got in the way of drops nothing. If the store can't be read again, its
  report stands, and the exit code is 1. A dry run's then begins `This plan may be out of date`.
- A change that's carried, or listed again with the same terms, keeps the grace time that runs have
  watched it wait. Its labels still have to confirm again. If devices answer promptly, a handover loses
  two minutes at most.
- Every change that the report marks `(carried)` counts toward the longest grace period, even a cut or
  one that's refused. One that's dropped doesn't.
- If a later run lists the same terms with a longer grace period and doesn't take the store over, the
  earlier run reads the store again when that change falls due, and goes by the longer one.
- The grace period starts again for a whole group if any of its changes is new or has other terms, if
  any of its labels is new, has gone blank or hadn't confirmed, or if anything but this journal's runs
  has written to any register in the store.
- A journal that's damaged, or can't be made, read or written, is bad input. If a write fails just
  then, the list may still have been remembered, by all of its stores.
- If writing fails later, that store stops. If it fails after the report, the exit code is 1, and the
  next run reports those changes again.
- A dry run neither makes nor changes the journal, so it doesn't find out whether it can be written.
