# reprice

Changes a supermarket's prices at its registers and on its electronic shelf labels while people shop,
so that nobody is charged more than the shelf showed. It works on all stores at once. In each:

1. Every register takes the cuts and the new offers, and keeps the old offers.
2. The labels are sent the new prices, again and again until they confirm.
3. Once a product's labels have all confirmed and the grace period has passed, the registers take its
   rise and drop its old offer. Products that share an offer, old or new, wait for each other.

## Try it

Build with `stet build`. The demo has two pretend stores, and one dead label.

    python3 demo/stores.py &
    tmp/main demo/prices.csv --stores demo/stores.json --dry-run
    tmp/main demo/prices.csv --stores demo/stores.json --grace 3s --label-timeout 1s
    kill $!

The report ends:

    Hilltop
      Completed:
        milk: 2.09 -> 1.89
        peach: 0.85 (Yogurt 3 for 2.00) -> 0.85 (Yogurt 4 for 3.00)
        plum: 0.85 (Yogurt 3 for 2.00) -> 0.90 (Yogurt 4 for 3.00)
      Held:
        label L2 hasn't confirmed
          tea: 3.00 -> 3.20
            registers charge 3.00
      Replace by hand:
        aisle 2: label L2, for tea

## Use it

Each row of the price list is all that a product's label should say, so **a row with no offer ends the
product's offer**. Products that aren't listed are left alone.

    product,price,offer,offer_quantity,offer_price
    milk,1.89,,,
    plum,0.90,Yogurt,3,2.00

[demo/stores.json](demo/stores.json) shows how to list the stores, which must include every register.
[DEVICES.md](DEVICES.md) says what the registers and label gateways have to do.

A register that's replaced or reset has to start from the revision that goes with its prices. A run
guards against one that starts low anyway, but there's a limit: **resetting all of a store's registers
that way, with a screen on its way, can overcharge.** Only the clock then puts the next run's screens
above the late one, and that fails if the clock was set back, or the store's revisions were ahead of it.

| Option | Default | |
|-|-|-|
| `--journal` | | A folder that carries unfinished changes from one run to the next |
| `--dry-run` | | Print which side would change first, and change nothing |
| `--max-change` | no limit | Refuse a price that would change by more than this percentage, a whole number from 1 to 1000 |
| `--grace` | `1h` | How long a shopper may take from the shelf to the register |
| `--label-timeout` | `10m` | How long a label has to confirm, not counting time spent on the other devices. Allow for the radio to get through the whole list |
| `--device-timeout` | `2m` | How long to retry a register or a gateway. One attempt gets a third of it |

To replace a label, take it off the shelf, then link a new one and unlink the old one at the gateway.
A run that's still going picks it up. Otherwise run the same list again, as you would after a crash or
Ctrl-C. Without a journal, that starts the grace period again. A new run takes over a store from one
that's still waiting, whose unfinished changes are then reported as held.

If anything else changes a register during a run, that store's run stops at its next check and says so
at once. It doesn't undo the change, so **that register may charge more than the labels show until you
run the list again**, with the changed product on it.

A run reports any overcharge that it reads at its start on a product that's unlisted or refused. Unless
it's a dry run, it also prints those on standard error at once. It doesn't mend them: to do that, list
the product in a change that isn't refused. So a list with only its header checks the whole chain:

    echo product,price,offer,offer_quantity,offer_price > empty.csv
    tmp/main empty.csv --stores stores.json --dry-run

A clean store's report is just its name. One whose gateway lists no labels isn't clean, and says so.
An overcharge looks like this:

    North
      Overcharging:
        milk: label L1 at aisle 1 shows 2.00, but register 2 charges 2.50

It exits with 0 if everything completed, 1 if the report has an overcharge or something else left to
do, 2 for bad input and 3 if the report couldn't be printed. Changing all 50,000 products in each of 20
stores with 10 registers took 13 s of CPU time and 2 GB. Carrying them all from a journal took 31 s and
2.2 GB, with a file of 7 MB for each store. A large chain needs an open file for each device, and more:
under a hard limit of 1,024, most of 300 stores with 10 registers failed.

## Catch a slip in the list

With `--max-change 50`, a row with 189 for 1.89 is refused, the rest of the list goes ahead, and the exit
code is 1:

    North
      Completed:
        tea: 3.00 -> 3.20
      Refused:
        milk: 2.00 -> 189.00; the price changes by more than 50%

Each store measures for itself, by what its registers charge when it's read. A product is over the limit
if its new price differs, up or down, from any register's by more than that share of the register's
price. Nothing is rounded, and exactly the limit passes. So any rise from 0.00 is over, and only a limit
below 100 catches a cut to 0. Offers aren't measured, and a register that lacks the product doesn't count.

- A product that's over the limit keeps its old offers. So a group that would end one of them is refused
  too, and has to be listed again with the mended row. A slip also replaces any unfinished change of its
  product, which has to be listed again.
- A label that wrongly shows a low price still brings the registers down to it. The way back up is then
  measured from there.
- With a journal, a row keeps the limit that it was listed with, in each store, until a run has begun
  that change there. Listing the product again replaces the limit with that run's, or with none.
- A run applies its own limit to carried changes too, and a refusal names the smaller of the two. So **a
  large change that you really mean needs runs without the option until it's completed.** A run with the
  option would refuse it and forget it, even if its labels already show the new price.

## Carry unfinished changes

Give every run the same `--journal FOLDER`, and each takes on what the others left unfinished. So an
urgent cut can go out while rises are waiting, and they keep the time that they've waited:

    North
      Completed:
        milk: 2.00 -> 1.50
        tea (carried): 3.00 -> 3.20

The run that was waiting ends with `Stopped: a later run has taken over`. What it holds because `a later
run has changed the labels` needs nobody to look at a label. After a crash, or once a dead label has
been replaced, run a list with only its header. Add `--dry-run` to see what it would carry.

An urgent cut can still be kept waiting. If a register takes longer to read than the gaps between an
earlier run's rises, the cut waits for them all. A run that's suspended while it remembers its list holds
up every later one.

- A row replaces any remembered change of its product. So to call a change off, list the old terms.
- A change keeps the grace period that it was last listed with. In each store, a run goes by the longest
  of its own and those of the changes that it carries there. To shorten a wait, list the change again.
- A change in an old journal has no limit or grace period of its own.
- If someone else has changed a carried product, its change is listed under `Dropped`, and forgotten.
  There's a limit: **a change that was listed while its store couldn't be read, or didn't sell the
  product, is carried, even over a price that someone has set by hand since.**
- While a store's gateway lists no labels, a change that's held for having no label goes on being carried.
- The grace period starts again if the terms or the labels have changed, or if anything else has
  written to a register in that store. [NOTES.md](NOTES.md) has the exact rules.
- However a run is cut off, all of its stores remember its list, or none does. `--dry-run` shows which.
- A store is known by its name, so one that's renamed leaves its changes behind.
- A damaged file stops every run that includes its store, and the message names it. Remove it, and
  list that store's unfinished changes again. `lists.backlog`, which a run that was cut off may leave, is
  for every store. If you have to remove that, run the list that was cut off again.
- Remove or restore a file only while no run is going, or that run may forget a later run's change.

## What's proved, and what's tested

The proofs are about the calls that one run makes in one store, and the answers that it gets. They take
the devices at their word ([DEVICES.md](DEVICES.md)). The numbers are those of the rules in
[NOTES.md](NOTES.md). A carried change counts as listed. All of the proofs share two gaps:

- They cover one reading of the store, and the update that follows it. If another run gets in the way,
  the store is read again, and the report may leave out what was written before that.
- They cover what's handed to the report. That it's printed, and under the right heading, is only tested.

Proved:

- **No overcharge (1 to 3)** on the products that a run changes, wherever it's cut off. A label is only
  sent the listed terms, and only once every register has accepted a write that honors them. Every write
  honors the listed terms. It also honors the old ones, as read from any register or label at the start,
  until the whole grace period has passed. That time only counts while every check finds the group's labels
  confirmed, and no label advertising an offer that the group ends.
  [src/safety.stet](src/safety.stet) states this.
- **Carried time (2, 3).** Part of that grace period may be time that the journal handed over, but no more
  than the least for any change in the group, and only for the same terms. It doesn't count once a
  check has found a label that's new, blank or showing anyone else's screen. None is handed over if a
  register is at a revision that the journal doesn't have, or if there's no journal.
- **What's carried (8, 9).** A row replaces its product's remembered change, and no other. Each other
  change is carried with its remembered terms, or dropped, or has no label and is on every register.
  None is dropped if the journal's version changed while the store was being read, but that the right
  ones are dropped isn't proved. None is forgotten for having no label while the gateway lists none, and
  a report names none to forget unless its run took the store over. The list goes to the journal before
  any store is read. A run asks the journal before each write, and is refused once a later run has taken
  over or replaced a change.
- **What a carried change keeps (12).** The grace period is at least the run's `--grace`, and at least
  what the journal has for each change that it carries. The change is measured by the limit that the
  journal has for it, unless a register is at the revision of a write that was sent for it.
- **The limit (11).** A product is refused as over the limit just when its new price is further from
  some register's than that limit or this run's `--max-change` allows. The refusal has the smaller. The
  update then sends nothing for it, it's handed to the report, and its store doesn't count as complete.
  A store that's read again is measured again, so a product may be written after one reading and refused
  after the next.
- **Groups (3, 6).** Of the listed products that aren't over the limit, those that share an offer, old or
  new, are in one group, and unrelated ones aren't. A group is refused just when it would end an offer
  that a product keeps at some register. Otherwise every product that has that offer at any register is
  in the group, and is losing it too.
- **No price is made up.** In step 1, each price and offer comes from the list, a register or one of the
  product's labels. So a label that wrongly shows 0.19 brings the registers down to 0.19 for the wait,
  whatever `--max-change` says.
- **Revisions (4).** Each write names the revision that was read or last written. A run's screens have
  a revision above the registers', and above those that their labels had confirmed at the start. That
  it's also above the clock's time is only tested. No register is given a revision above 2^52.
- **Replaced registers (13).** After each reading of the labels, and after each write has reached all of
  the registers, every one has to accept a check before a screen is sent or a change first completes.
- **The report's sections (5).** Once a store has been read and updated, even in part, each listed
  product is in exactly one of Completed, Held, Refused and Not sold. If it's completed, every register
  accepted exactly its new terms, and the last reading found all of its labels confirmed.
- **Labels to replace** are of just two kinds. A silent label is a planned product's, and has confirmed
  neither this run's screen nor a later run's, after waits that add up to `--label-timeout`. A wait only
  counts if the gateway had just taken a screen for that label. A leftover label gets no screen, and has
  advertised since the start an offer that the list ends.
- **A label that's named as holding a group (5)** is one of that group's, and at the last check had
  confirmed neither this run's screen nor a later run's.
- **No giving up early.** A run that isn't stopped only ends once every group whose labels have
  confirmed is completed, and every unconfirmed or leftover label is on the list to replace.
- **Overcharges that are left alone (7).** The labels that are handed to the report as overcharged
  are just those of unlisted or refused products that some register, as read at the start, doesn't
  honor. A store that has one never counts as complete. No write or screen names such a product.
- A store never counts as complete if its gateway lists no labels, or a change was dropped.
- A dry run sends no prices and no screens, and doesn't remember its list or take a store over.

Only tested, mostly against fake stores that look for an overcharge at every call:

- That one run's safety carries over to the next, through crashes, lost and late messages, runs at the
  same time and registers that were reset (4). Each run relies on some register still honoring whatever
  a silent label shows. One kind of reset isn't safe, as said above.
- That the journal's rules add up over several runs, through crashes, a bad disk and runs at the same
  time (2, 3, 8, 9): no change is lost, no later price is replaced, and the time that's handed over was
  really waited. Generated histories compare each product's last price with a separate model.
- Which changes are dropped or forgotten (8), how little time a handover loses, and the journal's files.
- That a row's limit and grace period last from run to run (12). Generated histories compare them with a
  separate model.
- That the checks catch a register that's replaced (13), with one replacement during each call in turn.
  Three that pass old prices round among three registers, within one write and its check, could be missed.
- That a list is remembered by all of its stores or none (14), through kills, power cuts and a bad disk.
- That the order in which devices list offers changes nothing (10), with a drawn order for each device.
- Which reason a group is given if several things hold it, or a later run has changed its labels.
- That a completed change is taken back if someone else undoes it at a register during the run, even
  while another register is failing.
- That a label that works isn't listed for replacement because of an outage or a few lost messages.
- That a run ends, and that a dead label or a broken store holds up nothing else (6). Generated weeks
  compare each product's section, and the labels to replace, with a separate model.
- The Overcharging lines themselves: that each is printed, once, in order, with the right register and
  terms, and on standard error too. Generated stores compare them with a separate model.
- The lines for products over the limit: that each is printed, and in what order. Generated weeks with
  drawn limits compare the products that they name with a separate model.
- Reading the options, the price list and the stores' addresses, the JSON and HTTP that carry each call,
  the report's wording and the exit code.

Checked at run time: that the prices, offer quantities and revisions that devices report are in range,
and that each journal file matches its checksum.

A run knows the journal's writes by their revisions, which skip ahead to stay clear of anyone else's. If
one of them is lost and someone else's write has exactly its revision, that write isn't noticed.

Nothing stops a person from raising a price at a register. A run that's going stops, and the next one
reports the overcharge, or mends it if it's changing that product. Reports go by what labels have
confirmed, so they miss an overcharge on a label whose confirmation was lost, even as its change is dropped.
