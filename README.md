# reprice

`reprice` is a command that changes a supermarket's prices while people shop. It takes a list of new
prices and offers, and updates each store's registers and electronic shelf labels in an order that never
charges a shopper more than the shelf showed. It then reports what was completed, and which labels someone
has to replace by hand.

It works on all stores at once, and takes three steps in each:

1. Every register takes the cuts and the new offers, and keeps the old offers.
2. The labels are sent the new prices, again and again until they confirm.
3. Once a product's labels have all confirmed, shoppers get a *grace period* to check out. The registers
   then take its rise and drop its old offer.

Products that share an offer, old or new, form a *group*, and wait for each other.

## Change some prices

You need a price list and a stores file. Each row of the list is all that a product's label should say,
so **a row with no offer ends the product's offer**. Products that aren't listed are left alone. This is
demo/prices.csv:

    product,price,offer,offer_quantity,offer_price
    milk,1.89,,,
    tea,3.20,,,
    peach,0.85,Yogurt,4,3.00
    plum,0.90,Yogurt,4,3.00

The stores file has to give the address of every register, and of the gateway that reaches each store's
labels by radio. [DEVICES.md](DEVICES.md) says what those have to do. This is demo/stores.json:

    {
      "Harbor": {
        "gateway": "http://127.0.0.1:8470/Harbor/gateway",
        "registers": {"1": "http://127.0.0.1:8470/Harbor/1", "2": "http://127.0.0.1:8470/Harbor/2"}
      },
      "Hilltop": {
        "gateway": "http://127.0.0.1:8470/Hilltop/gateway",
        "registers": {"1": "http://127.0.0.1:8470/Hilltop/1"}
      }
    }

These commands build the program, start those two pretend stores, print the plan and carry it out:

    stet build
    python3 demo/stores.py &
    tmp/main demo/prices.csv --stores demo/stores.json --dry-run
    tmp/main demo/prices.csv --stores demo/stores.json --grace 3s --label-timeout 1s
    kill $!

One of Hilltop's labels is dead, so the report ends like this:

    Hilltop
      Completed:
        milk: 2.09 -> 1.89
        peach: 0.85 (Yogurt 3 for 2.00) -> 0.85 (Yogurt 4 for 3.00)
        plum: 0.85 (Yogurt 3 for 2.00) -> 0.90 (Yogurt 4 for 3.00)
      Held:
        label L2 hasn't confirmed
          tea: 3.00 -> 3.20
            registers charge 3.00
      Replace by hand:
        aisle 2: label L2, for tea

To replace a label, take it off the shelf, then link a new one and unlink the old one at the gateway.
A run that's still going picks it up. Otherwise run the same list again, as you would after a crash or
Ctrl-C. Without `--journal`, that starts the grace period again. A new run takes over a store from one
that's still waiting, whose unfinished changes are then reported as held.

| Option | Default | What it sets |
|-|-|-|
| `--journal` | none | A folder that carries unfinished changes from one run to the next |
| `--dry-run` | off | Print which side would change first, and change nothing |
| `--max-change` | no limit | Refuse a price that would change by more than this percentage, a whole number from 1 to 1000 |
| `--grace` | `1h` | How long a shopper may take from the shelf to the register |
| `--label-timeout` | `10m` | How long a label has to confirm, not counting time spent on the other devices. Allow for the radio to get through the whole list |
| `--device-timeout` | `2m` | How long to retry a register or a gateway. One attempt gets a third of it |

The command exits with 0 if everything completed, 1 if the report has an overcharge or something else
left to do, 2 for bad input and 3 if the report couldn't be printed.

## Check for overcharges

A run reports any overcharge that it reads at its start on a product that's unlisted or refused. Unless
it's a dry run, it also prints those on standard error at once. So a list with only its header checks the
whole chain. While the pretend stores are running, this checks them:

    echo product,price,offer,offer_quantity,offer_price > empty.csv
    tmp/main empty.csv --stores demo/stores.json --dry-run

A clean store's report is just its name. One whose gateway lists no labels isn't clean, and says so.
An overcharge looks like this:

    North
      Overcharging:
        milk: label L1 at aisle 1 shows 2.00, but register 2 charges 2.50

The run doesn't mend it. To do that, list the product in a change that isn't refused.

## Catch a slip in the list

With `--max-change 50`, a row with 189 for 1.89 is refused, the rest of the list goes ahead, and the exit
code is 1:

    North
      Completed:
        tea: 3.00 -> 3.20
      Refused:
        milk: 2.00 -> 189.00; the price changes by more than 50%

Each store measures for itself, by what its registers charge when it's read. A product is over the limit
if its new price differs, up or down, from any register's by more than that share of the register's
price. Nothing is rounded, exactly the limit passes, and a register that lacks the product doesn't count.

With a journal, a row keeps the limit that it was listed with, in each store, until a run has begun that
change there. Listing the product again replaces the limit with that run's, or with none. A run applies
its own limit to the changes that it carries too, and a refusal names the smaller of the two.

## Carry unfinished changes

Give every run the same `--journal FOLDER`, and each one *carries* what the others left unfinished. So an
urgent cut can go out while rises are waiting, and they keep the time that they've waited:

    North
      Completed:
        milk: 2.00 -> 1.50
        tea (carried): 3.00 -> 3.20

The run that was waiting ends with `Stopped: a later run has taken over`. What it holds because `a later
run has changed the labels` needs nobody to look at a label. After a crash, or once a dead label has
been replaced, run a list with only its header. Add `--dry-run` to see what it would carry.

- A run saves its list before it calls any device. However it's cut off, all of its stores remember the
  list, or none does. `--dry-run` shows which.
- A row replaces any remembered change of its product. So to call a change off, list the old price and offer.
- A change keeps the grace period that it was last listed with. In each store, a run goes by the longest
  of its own and those of the changes that it carries there. To shorten a wait, list the change again.
- The grace period starts again if the row or the labels have changed, or if anything else has
  written to a register in that store. [NOTES.md](NOTES.md) has the exact rules.
- If someone else has changed a carried product, its change is listed under `Dropped`, and forgotten.
- While a store's gateway lists no labels, a change that's held for having no label goes on being carried.
- A damaged file stops every run that includes its store, and the message names it. Remove it, and
  list that store's unfinished changes again. `lists.backlog`, which a run that was cut off may leave, is
  for every store. If you have to remove that, run the list that was cut off again.

## Limits

### Registers and labels

- Nothing stops a person from changing a price at a register. Whichever product it is, a run that's going
  in that store stops at its next check and says so at once. It doesn't undo the change, so **that register
  may charge more than the labels show until you run the list again**, with the changed product on it.
  A run without that product only reports the overcharge.
- Reports go by what labels have confirmed. So they miss an overcharge on a label whose confirmation was
  lost, even as its change is dropped.
- A label that shows less than the registers charge brings them down to that price until it has changed,
  if its product is listed or carried. That happens even if it wrongly shows 0.19, and whatever
  `--max-change` says. The way back up is then measured from there.
- Devices put messages in order by a number, the *revision*. A register that's replaced or reset has to
  start from the revision that goes with its prices. A run guards against one that starts low anyway, but
  **resetting all of a store's registers that way, while a price is on its way to a label, can
  overcharge.** Only the clock then ranks the next run's prices above the late one, and that fails if the
  clock was set back, or the store's revisions were ahead of it.
- If three replacements pass old prices round among three registers, within one write and the check that
  follows it, a run could miss them.

### Slips

- `--max-change` doesn't measure offers. Any rise from 0.00 is over the limit, and only a limit below 100
  catches a cut to 0.
- A product that's over the limit keeps its old offers. So a group that would end one of them has to be
  listed again with the mended row. A slip also replaces any unfinished change of its product, which has
  to be listed again.
- **A large change that you really mean needs runs without the option until it's completed.** A run with
  the option would refuse it and forget it, even if its labels already show the new price.

### The journal

- **A change that was listed while its store couldn't be read, or didn't sell the product, is carried,
  even over a price that someone has set by hand since.**
- An urgent cut can still be kept waiting. If a register takes longer to read than the gaps between an
  earlier run's rises, the cut waits for them all. A run that's suspended while it saves its list holds
  up every later one.
- If another run gets in the way, a run reads and measures the store again, and reports by its last
  reading. The report may then leave out what was written before that, and may refuse a product that some
  registers have already taken.
- A run knows the journal's writes by their revisions, which skip ahead to stay clear of anyone else's. If
  one of them is lost and someone else's write has exactly its revision, that write isn't noticed.
- A store is known by its name, so one that's renamed leaves its changes behind.
- Remove or restore a file only while no run is going, or that run may forget a later run's change.
- Journals from earlier builds still open, though a change in the oldest of them has no limit or grace
  period of its own. An earlier build calls a journal damaged once this one has written to it.

### Size

Changing all 50,000 products in each of 4 stores with 10 registers, with no grace period, took 1.3 s of
CPU time and 360 MB of memory. Carrying them all from a journal, with a grace period of 5 s, took 3.6 s and
440 MB, and a file of 4 MB for each store. Both runs lasted 40 s or less, most of it waiting for the
pretend stores.

A large chain needs an open file for each device, and more. Under a hard limit of 1,024 open files, most
of 300 stores with 10 registers failed.

## What's proved, and what's tested

The compiler proves the statements below for every input. They're about what one run sends to one store
after reading it once, and the answers that it gets. They assume that the devices follow
[DEVICES.md](DEVICES.md). They cover the facts that the report is made from, but that those are printed,
under the right headings, is only tested. A carried change counts as listed, and the numbers are those
of the rules in [NOTES.md](NOTES.md).

- **Nobody is overcharged for a product that the run changes (1 to 3),** wherever it's cut off. A label is
  only sent what's listed, once every register has accepted prices that honor it. Every write honors the
  old price and offers too, until the group's labels have been found confirmed for a whole grace period,
  with no label advertising an offer that ends. Meanwhile, each price and offer comes from the list, a
  register or the product's labels.
- **An offer ends for all of its products together (3, 6).** Just the products that are tied by offers
  are in one group, and it's refused just when it would end an offer that a product keeps.
- **A run checks that nobody else has changed a register (4, 13).** Each write names the revision that it
  replaces, and every register is checked before a label is sent a price or a change first completes. What
  a label is sent has a higher revision than it or any register had at the start, and no register is given
  one above 2^52.
- **Each listed product is completed, held, refused or not sold, and only one of those (5).** A completed
  change was accepted by every register, and all of its labels had confirmed it at the last check.
- **Nobody is sent to a label without a reason (5).** One that's said not to have confirmed hadn't. One
  that's to be replaced was silent for `--label-timeout`, or advertises an ending offer on a product that
  the run leaves alone. Unless it's stopped, a run goes on until all that's left needs a person.
- **Overcharges on unlisted and refused products are all found, and left alone (7).** None is made up. A
  store doesn't count as clean if it has one, if its gateway lists no labels or if a change was dropped.
- **Just the products that are over the limit are refused for that (11),** and nothing is sent for them.
- **A run goes by what the journal has (2, 3, 8, 9, 12).** It saves its list first, and overlooks no
  remembered change. It keeps to a carried change's limit and grace period. It counts no more time than
  the journal recorded, and none if the row, the labels or a register has changed since. It drops nothing
  if the journal's version number changed while it was reading the store, and forgets nothing unless it
  took the store over. It begins no write once a later run has taken over or replaced a change.
- **A dry run sends no price** to a register or a label, and doesn't change the journal.

The rest is only tested. Most of the tests are in src/scenes, and run the whole command against fake stores
that look for an overcharge at every call. Some compare generated histories with a separate model.

- Shoppers stay safe from one run to the next, through crashes, lost and late messages, runs at the same
  time and registers that are reset or replaced (4, 13). Each run relies on some register still honoring
  whatever a silent label shows.
- Over several runs, crashes and a bad disk, the journal loses no change and replaces no later price. It
  drops and forgets the right changes, keeps their limits and grace periods, and records only time that
  was really waited, of which it loses little (2, 3, 8, 9, 12). All stores remember a list or none does
  (14), and earlier builds' journals open.
- The order in which devices list offers changes nothing (10).
- A run ends, and a dead label or a broken store holds up nothing else (6). A label that works isn't
  listed for replacement because of an outage or a few lost messages.
- A completed change goes back to being held if someone undoes it at a register during the run.
- The options, files, JSON and HTTP are read and written correctly. The report and the warnings have the
  right lines, reasons and order, and the exit code is right.

Every run also checks that the prices, offer quantities and revisions that devices report are in range,
and that each journal file matches its checksum.
