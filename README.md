# reprice

Changes a supermarket's prices at its registers and on its electronic shelf labels while people shop,
so that nobody is charged more than the shelf showed. It works on all stores at once. In each:

1. Every register takes the cuts and the new offers, and keeps the old offers.
2. The labels are sent the new prices, again and again until they confirm.
3. Once a product's labels have all confirmed and the grace period has passed, the registers take its
   rise and drop its old offer. Products that share an offer, old or new, wait for each other.

## Try it

Build with `stet build`. The demo has two pretend stores, and one dead label.

    python3 demo/stores.py &
    tmp/main demo/prices.csv --stores demo/stores.json --dry-run
    tmp/main demo/prices.csv --stores demo/stores.json --grace 3s --label-timeout 1s
    kill $!

The report ends:

    Hilltop
      Completed:
        milk: 2.09 -> 1.89
        peach: 0.85 (Yogurt 3 for 2.00) -> 0.85 (Yogurt 4 for 3.00)
        plum: 0.85 (Yogurt 3 for 2.00) -> 0.90 (Yogurt 4 for 3.00)
      Held:
        label L2 hasn't confirmed
          tea: 3.00 -> 3.20
            registers charge 3.00
      Replace by hand:
        aisle 2: label L2, for tea

## Use it

Each row of the price list is all that a product's label should say, so **a row with no offer ends the
product's offer**. Products that aren't listed are left alone.

    product,price,offer,offer_quantity,offer_price
    milk,1.89,,,
    plum,0.90,Yogurt,3,2.00

[demo/stores.json](demo/stores.json) shows how to list the stores, which must include every register.
[DEVICES.md](DEVICES.md) says what the registers and label gateways have to do.

| Option | Default | |
|-|-|-|
| `--dry-run` | | Print which side would change first, and change nothing |
| `--grace` | `1h` | How long a shopper may take from the shelf to the register |
| `--label-timeout` | `10m` | How long a label has to confirm. Allow for the radio to get through the whole list |
| `--device-timeout` | `2m` | How long to retry a register or a gateway. One attempt gets a third of it |

To replace a label, take it off the shelf, then link a new one and unlink the old one at the gateway.
A run that's still going picks it up. Otherwise run the same list again, as you would after a crash or
Ctrl-C. That starts the grace period again. A new run takes over a store from one that's still
waiting, whose remaining rises are then reported as held.

It exits with 0 if everything completed, 1 if the report has something left to do, 2 for bad input and
3 if the report couldn't be printed. Changing all 50,000 products in each of 20 stores with 10
registers took 14 s of CPU time and 1.9 GB.

## What's proved, and what's tested

Proved:

- The prices worked out for step 1 honor the new price and offer, all that any register honored when
  it was read, and all that the product's labels had confirmed.
- No label is sent anything unless step 1 has succeeded. After that, registers are only sent the new
  prices of groups that were found ready.
- A group with a rise or an ending offer is only ready if it passed every check over a whole grace
  period. A check passes only if all of its labels have confirmed this run's screens, and no label's
  last confirmed screen has an offer that the group is ending.
- A dry run sends no prices and no screens.

Only tested, mostly against fake stores that look for an overcharge at every call:

- That those parts add up to the rules in [NOTES.md](NOTES.md) through crashes, lost and late messages,
  and runs at the same time.
- Reading the price list, reaching every register, giving each check the right time and labels, tying
  products by their offers, and the report.
