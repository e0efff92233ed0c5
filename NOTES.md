# Notes

## Open questions

- **Is a store whose gateway lists no labels clean?** We say yes, since no label is overcharged. So a
  check of the chain wouldn't notice a gateway that has lost its list.

## Rules that must always hold

1. I'm never charged more than any label for that product might be showing.
2. A price doesn't rise until every label has confirmed it and I've had the grace period to check out.
3. An offer is honored, on all of its products, while any label advertises it, and for the grace
   period after that.
4. The rules above survive a crash, a message that arrives late and a second run at the same time.
5. A change that the report calls completed is on every register and every label, and every other
   change is in the report too.
6. A dead label holds up only its own product and those that share an offer with it. A broken store
   holds up no other store.
7. If a store could be read, every overcharge found there on an unlisted or refused product is in the
   report, and the run doesn't exit with 0.
8. A label that every register honors is never listed under Overcharging.
9. Reporting an overcharge changes nothing at any register or label.

## Other rules

- A label is overcharged if some register has a higher price than its confirmed screen, or lacks an
  offer that's on it. A blank label, or a register that doesn't know the product, counts for nothing.
- That goes by what the devices said at the start. They aren't all read at one instant, so a product
  that another run is changing just then may be listed wrongly.
- Overcharging comes after any Stopped line, and before the other sections. It has a line for each
  label, sorted as text by product and then by label, which names the first register in the stores file
  that overcharges. A refused product is under Refused too. These lines hold up nothing.
- A stores file with no stores is bad input, and so is a store with no registers.
- The grace period is an hour by default.
- One product can't leave an offer while the others keep it. A group that would end an offer that
  another product keeps is refused whole, even its cuts. To drop a product, give the others an offer
  with a new name.
- A product with no electronic label never rises, since it may have a paper one. Its price may fall at
  the registers, and either change is reported as held.
- A run doesn't undo someone else's change at a register. A change to any product stops that store's
  run, even a harmless one to an unlisted product.
- A label that gets no screen, since its product isn't listed or isn't sold, keeps any offer that it
  advertises from ending. It's listed for replacement at once.
- If a register or the gateway can't be read, nothing changes in that store.
- A register that's out of reach during a grace period has until a rise is due to come back. Meanwhile
  no screen is sent and nothing new completes. At any other time it stops its store.
- A product that no register in a store knows is skipped there, and is an error only if no store sells
  it. If just some of a store's registers lack it, they're given it.
- Registers may be replaced or reset, as DEVICES.md says. A run also guards against one that starts
  from a low revision anyway, within the limit that README.md gives.
- A gateway that's out of reach for the whole device timeout stops its store, even in a grace period.
- A store whose revisions have reached 2^52 can't be changed until those devices start again from a
  low one. That's outside DEVICES.md, so it has the same limit.
- If a label shows less than the registers charge when a run starts, they drop to that until it has
  changed.
- A cut needs no grace period, but is completed only once its labels have confirmed.
- "Completed" is as of the store's last check. A completed change goes back to being held if one of
  its labels is linked or goes blank and doesn't confirm, or if someone else changes it at a register.
- Every listed product's labels have to confirm again, even if its price is the same.
- A label that's linked or goes blank during the grace period starts it again.
- A label's timeout counts only the waits that follow a screen for it, and not the time spent on a
  register or the gateway. If it goes blank, it has what's left of that time, so one that keeps going
  blank is in the end listed for replacement, though it may first restart the grace period many times.
- Labels and registers are checked up to 30 s apart, or more while a device is being retried. So a rise
  may come a minute later than it could.
- A list is refused if it names a product twice, or gives one offer name two sets of terms. An offer is
  for at least two items. A price may be 0.00.
