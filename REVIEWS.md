# Reviews

## 2027-01-08, of da10716

Two bugs, both with a journal. Neither overcharges a shopper.

I ran the built program against fake devices of my own. These turned up nothing:

- Odd price lists, stores files, options and journal paths, including links.
- Replies that were cut short, reset, redirected or lost, and a hand change during a retry.
- 50,000 products in chained offers, with dead labels, over the limit, unsold or overcharged (about 5 s
  at most), and 300 stores of 10 registers (7 s).
- 300 random histories of six overlapping runs, with kills, late and lost screens, failing devices and
  slips. Nobody was overcharged, no slip reached a register, and no change was dropped or lost.

Below, North has registers 1 and 2, milk at 2.00, tea at 3.00, and peach and plum at 0.85 with Yogurt 3
for 2.00, each with a label. All runs share one journal. I shortened the grace period and the timeouts.

### Bug 1: a change that nobody touched is reported as dropped, and can be lost

This takes an outage just as a rise comes due, while a second run is starting.

1. Run A lists `tea,3.20,,,`. Its label confirms, and the grace period is nearly over.
2. Run B starts with `milk,1.50,,,`. Register 2 answers its `GET /prices`, but register 1 is slow to.
3. Register 2 goes down (503 to everything). A's rise comes due, and only register 1 takes it.
   Register 1 then answers B, with tea at 3.20. A ends with tea held.
4. While B is still retrying register 2, run C lists `milk,1.40,,,`. It ends with `Nothing was changed`.
5. B ends. Register 2 comes back, and a list with only its header is run.

**Right:** only this journal's runs wrote anything, so tea isn't dropped (rule 13). The last run carries
it, and both registers end at 3.20 (rule 10). NOTES.md also says that a run which stopped before it took
the store over forgets nothing.

**Seen:** B prints this.

    North
      Stopped: another run with this journal was changing the store
      Held:
        the labels haven't confirmed
          milk: 2.00 -> 1.50
      Dropped:
        tea: 3.20; someone else has changed it

The last run completes only milk, and exits with 0. Tea's label and register 1 have 3.20, and register 2
stays at 3.00, with nothing left in the journal to mend it.

Without step 4, B prints the same false `Dropped` line, but the last run carries tea after all. B also
prints it if both registers took the rise and A reported it completed, and B then can't read one again.

### Bug 2: a carried row overwrites a price that someone set since, if the product was new to the store

1. Run A lists `fig,1.00,,,` and `tea,3.20,,,`. South sells figs and North doesn't. A reads both stores.
   It's waiting for tea, or is killed, so its report with `Not sold here` hasn't been printed.
2. North starts to sell figs: someone gives both registers fig at 2.50, and links a label that confirms
   2.50. If A is waiting, it stops in North but goes on in South.
3. Run B lists only the header.

**Right:** in North, `fig: 1.00; someone else has changed it` under Dropped, no device changed for fig,
and exit code 1. README.md promises that for any carried product that someone else has changed. Its one
exception is a store that couldn't be read, and A did read this one.

**Seen:** `fig (carried): 2.50 -> 1.00` under Completed, and exit code 0.

### For the owner to decide

I saw each of these. They follow the ticket or a gap that the documents name, but could hurt.

1. **An urgent cut without `--max-change` carries out a slip that another run has refused.** A run with
   `--max-change 50` lists `milk,0,,,` and `tea,3.20,,,`. While it waits for tea, a run without the option
   cuts peach. It sets milk to 0.00 and exits with 0. The first run then prints milk under Refused, though
   every register now gives it away. Should a refused row leave the journal at once?
2. **So does any later run without it, in a store that couldn't be read.** North's report refuses
   `milk,0,,,` while South is down. The next run without the option sets South's milk to 0.00, and exits
   with 0. README.md asks for such runs to finish a large change, and its warning leaves this case out.
   Should a row remember the limit that it was listed with?
3. **A wrong label gets round the limit, which then keeps the wrong price.** Milk's label is dead and
   shows 0.19. With `--max-change 50`, `milk,2.00,,,` drops the registers to 0.19, as rule 1 requires.
   Once the label works, the next run refuses `milk (carried): 0.19 -> 2.00` and forgets it, so milk stays
   at 0.19. Should a price that a run lowered only for the wait be the one that's measured from?
4. **A slip cancels a good change that's half done.** Peach and plum are waiting to go to 0.90 with Yogurt
   4 for 3.00, which their labels show. A run with the limit lists plum at 95. Both are refused and
   forgotten. The registers keep 0.85 and both offers, and the next header-only run calls North clean.
   Should a row that's over the limit leave the remembered change alone?
5. **A product can be written and then refused, against rule 16.** A run with `--max-change 50` lists
   `tea,2.00,,,` just as an earlier run's rise to 4.50 is on its way. Each write wins at one register. The
   run reads again and refuses tea, leaving the registers at 4.50 and 2.00, and the label at 4.50.
6. **A slip in an offer passes.** `Yogurt,3,0.02` completes under `--max-change 50`, with exit code 0.
7. **A change that was listed while its store was down overwrites a later hand change.** Milk is listed at
   1.50 and then set to 1.80 by hand. The next run sets 1.50, and exits with 0.
8. **Resetting every register to a low revision can overcharge.** With revisions that were ahead of the
   clock, a late screen put 1.00 on milk's label after a run had completed it at 2.00.
9. **A dry run doesn't warn that a rise has no label.** It plans the rise and exits with 0, though a real
   run would hold it.
10. **A hard limit of 1,024 open files fails much of a large chain.** With 300 stores of 10 registers, 201
    stores failed with `can't use the journal: ... too many files are open`. A soft limit did no harm.

## 2027-01-08, a second review, of 20a47a1

Four more bugs. The first overcharges a shopper, and the others need a journal. No code has changed since
the review above, so its two are still open.

I ran the built program against fake devices of my own, in the ways that the last review didn't. These
turned up nothing:

- HTTPS, trusted and not, and Ctrl-C during it. Chunked replies, 100, 204, `Retry-After`, closed idle
  connections, and JSON with extra fields or null offers.
- `nohup`, lists and stores files from pipes, a closed standard output, a full standard error, and
  repeated or misspelled keys in the stores file.
- Memory over three minutes of waiting, with 20 stores of 50,000 products and a journal (steady at 1.2 GB).

I also ran 400 random histories of seven overlapping runs, half of them mixing in runs with no journal.
They had suspended and killed runs, changed offers, and replaced labels and registers. A checker held every
register to all that a label had really shown in the last grace period. One history failed, and led to bug 1.

North is as above, and South is the same. I shortened the grace period and some timeouts.

### Bug 1: a register that's replaced as DEVICES.md says can overcharge, or miss a completed change

This takes a replacement while a write is being retried at another register, so within `--device-timeout`.
It happens with or without a journal.

1. A run lists `milk,1.50,,,`. Register 1 takes the cut. Register 2 answers the write with 503 for now.
2. Register 1 is replaced, and starts with register 2's prices and revision, which DEVICES.md allows.
3. Register 2 takes the write when it's retried.

**Right:** no label shows 1.50 while a register charges 2.00 (rule 1). NOTES.md says that registers may be
replaced this way, and README.md's one unsafe reset is that of all the registers to a low revision. If
DEVICES.md allows too much, it's the page that has to change.

**Seen:** the label is sent 1.50 and shows it, while register 1 charges 2.00. The run then stops, and warns
that someone else has changed register 1. A header-only run with the journal reports the overcharge, but
drops milk and doesn't mend it. Listing milk again does.

Do the same during the last write of `tea,3.20,,,`, and there's no warning. The run prints
`tea: 3.00 -> 3.20` under Completed and exits with 0, though register 1 charges 3.00 (rule 5). The next
header-only run calls North clean.

### Bug 2: after Ctrl-C at a run's start, only some stores remember its list, and nothing says so

1. Twenty stores each remember a list of 50,000 rises, with `tea,3.20,,,` among them. Its run was killed.
2. A run calls that one off with `tea,3.00,,,`. It gets Ctrl-C 1.3 s after it starts, and prints nothing.
3. A list with only its header is run, as README.md advises after a crash.

**Right:** all of the stores have the second list or none has, or else a run says which of them missed it.
The journal's rules are meant to hold through crashes (10 and 11). NOTES.md allows a list to be remembered
in part only when a write fails, and that gets a message and exit code 2.

**Seen:** the last run exits with 0. Tea is 3.00 in the first ten stores, and has risen to 3.20 in the other
ten. With a new journal and 50,000 cuts, Ctrl-C at 0.17 s likewise left ten stores with none of the cuts,
and the header-only run called those ten clean.

### Bug 3: a run forgets a later run's change if the store's journal file was replaced meanwhile

1. Run A lists `milk,1.50,,,`. It completes in North, and waits for a dead label in South.
2. North's journal file is restored from a copy that was made just before A. If A was the journal's first
   run, removing the file does as well, which is what README.md advises for a damaged one.
3. North's milk label dies too. Run B lists `milk,1.80,,,`, and holds it in both stores. A ends meanwhile.
4. Both labels work again, and a list with only its header is run.

**Right:** both stores complete milk at 1.80, as they do without step 2. B listed it after the file was
replaced, and no report called it completed, refused, not sold or dropped (rule 10).

**Seen:** the last run completes it in South, prints just `North` for North, and exits with 0. North stays
at 1.50. No run mentions the journal.

### Bug 4: an urgent cut waits for the earlier run's rises, if a register is slow to read

1. Run A lists twelve rises. Their labels confirm 28 s apart, as over a slow radio, so a rise comes due at
   about every check.
2. Register 1 takes 32 s over `GET /prices`, which the default `--device-timeout` allows. Writes are prompt.
3. Once the rises have begun, run B lists `milk,1.50,,,` with the same journal.

**Right:** the cut goes out after a reading or two. README.md says that an urgent cut can go out while
rises are waiting.

**Seen:** B read the store twelve times and printed nothing meanwhile. The cut reached the registers after
384 s, once A had made all of its rises. Both runs then reported correctly.

### For the owner to decide

I saw each of these too.

1. **A dropped cut can leave an overcharge that no run reports.** Milk is cut to 1.50. Its label shows that,
   but its confirmations are lost, so it's listed for replacement. Someone puts the registers back to 2.00.
   The next run drops the cut, with no Overcharging line, and the one after calls North clean. README.md
   says that the next run reports a price that's raised by hand, but that goes by confirmed screens alone.
   Should dropping a change name the labels that may be showing it?
2. **A short `--grace` on an urgent cut also applies to every rise that it carries.** Tea had waited a second
   of its hour. A run of just `milk,1.50,,,` with `--grace 0s` raised tea at once, and exited with 0. Should
   a change remember the grace period that it was listed with?
3. **A run that's suspended at its start holds up every later run with that journal, in all stores.** One
   was stopped while it remembered its list, as by Ctrl-Z. An urgent cut said that it was waiting for the
   lock, and was still waiting when I ended it after 25 s. Should it give up at `--device-timeout`?
4. **A device that works over HTTP may be unreadable over HTTPS.** That's so if its reply has no length, and
   it closes the connection without ending TLS first, as Python's simple server does. Its store isn't
   changed, and the report advises setting `Request.allow_close_delimited`, which a user can't do. Should
   DEVICES.md rule such replies out?
