# Reviews

## 2027-01-09, at 835b9e2
Two bugs. I saw no weight certified twice, no gap in the numbers, no money that didn't add up, and nobody reach another's records.

### What I tried
All of it was over HTTP, on the built program and Postgres 15, with four cores.
- Strangers, wrong roles, other parties' records and revoked tokens. Repeated and reused idempotency keys. Odd names, dates, numbers and cursors. Ties for a spare kobo, and the largest bale and bonus.
- Restoring after a run, a voiding, a retiring, a canceling and a new order.
- 130,000 random writes from 12 callers to two copies, one of which was killed every 7 s, with lost replies retried. The numbers, weights, orders, sheets and balances all agreed afterward.
- A growing network: 40 kiosks with 500 collectors each. Each kiosk makes one bale a day, from 100 collectors' slips, and each bale gets one certificate. That's 4,000 shares a day, and I went on to 588 days. Matching didn't slow down.

I didn't try upgrading from an earlier build.

### Bugs, worst first
**1. Listing the balances takes minutes, and longer each month.**
- Input: in the network above, `GET /balances`, following `next` through its 200 pages, with nothing else going on.
- Right answer: the list in seconds. Postgres adds up all 20,000 collectors' bonuses in 0.3 s, and one collector's balance takes 0.01 s.
- It took 14 s after 50 days (200,000 shares), 65 s after 250 days, and **137 s** after 588 days, when the first page alone took 1.6 s. The list was the same length each time. README.md warns only about drawings.

**2. One area can be added twice, with different spacing.**
- Input: `POST /areas` with `Ibeju-Lekki`, and then with `Ibeju - Lekki`.
- Right answer: 409 `name_taken`. NOTES.md says that a name is used once "whatever its case, its spacing…".
- Both gave 201. So did `Ajeromi/Ifelodun` with `Ajeromi / Ifelodun`, and `Ebute Metta` with `EbuteMetta`. With a received bale from a kiosk in the first area and an order for the second, a run issued nothing, and nothing said why. No route merges areas or moves a kiosk.
- A non-breaking hyphen (U+2011), which looks the same as a plain one, also makes a second `Ibeju-Lekki`. README.md says that no two areas have names that read alike.

### Known gaps that could hurt, for the owner to decide
README.md or NOTES.md names each of these, and I saw each happen.
1. **Drawing a sheet fails once the network has enough history.** After 588 days, a sheet of 500 entries took 2.7 s with nothing else going on. While another kiosk paid one collector a second, three tries of three gave 503, each after about 17 s, and some of those payments waited 2 s. With a payment every two seconds it took 6 to 10 s. After 400 days it still worked, in up to 9 s.
2. **Restoring can certify a sponsor twice.** Withdraw PO-1's 50 kg certificate, cancel PO-1, and enter what's left as PO-1/2, as NOTES.md advises. A run fills that. Restoring the old certificate then gives 200, so the sponsor holds 100 kg, and the collector has both bonuses.
3. **Two mistakes still can't be taken back.** If the wrong certificate is withdrawn with `retire`, its number, weight and bonus are lost for good. If the wrong receipt is voided, its certificates can't be restored, even under a new receipt for the same weight.
4. **Voiding a receipt first makes it too late to retire.** Retiring then gives `already_withdrawn`. The recycler can enter another receipt, and the next run certifies the same plastic again.
5. **Restoring erases the withdrawal.** Nothing shows an auditor when the certificate was withdrawn, or why.
6. **A direct payout can send the cash to the wrong kiosk.** Ada earns 100,000 kobo at A and is paid directly, and then earns 50,000 at B. A's sheet, drawn first, holds that 50,000, and B's gives `nothing_owed`.
7. **Revoking the first manager's token seems to work.** `DELETE /accounts/1/token` gives 204, and `ADMIN_TOKEN` still signs in.
8. **An order can be left unfilled though the bales could fill it.** An older order for all of December took the only bale that fitted a newer one for its first ten days, and left a later bale unused.

These still hold too, and an earlier ticket chose to keep them: PO-1 and PO1 are both filled, a slip can be entered years late, two collectors can have one name, a manager can act as any kiosk, and a bale from 31 December and 1 January fills neither month.

One thing that no page names: `GET /healthz` gives 200 while the database is down and requests get 503.

## 2027-01-09, at 4737288
The code is the same as above, so I looked where that review didn't. One new bug, and its two are still there. I saw no lost data, and no wrong weight, number or money.

### What I tried
I used the built program and Postgres 15, with four cores.
- Upgrading from four earlier builds (83e350d, 831f96b, ccfa666 and ed7f960), each of which wrote its own data. The records and idempotency keys carried over. So did 1.46 million slips, with the upgrade killed partway and then finished by two copies at once.
- A backup by `pg_dump`, restored and then used. Edits, deletes and `truncate` by another program, which the database refused.
- A minute of runs and payments on two copies, while I cut their database connections and froze one copy for 5 s at a time. What the callers were told was just what was saved.
- A network of 40 kiosks with a year of weekly sheets (1.46 million shares and a million payouts, loaded by SQL). On it I timed the lists, drew ten sheets at once, and had every kiosk pay and buy during runs, withdrawals and restorings.
- Runs with 50,000 bales for one line, with 10,000 lines that nothing fits, and with bales of 1,000 slips from 50 collectors. None took two seconds.
- A database that's a few milliseconds away, by a proxy on this machine that delays each packet.
- Misspelled, repeated and null fields, odd text and dates, and README.md's example as it's written.

### Bugs, worst first
**1. If the database is a few milliseconds away, matching fails while a kiosk is paying.**
- Input: the round trip to Postgres takes 8 ms. Over 1,000 received bales of 20 collectors each are waiting for one open line. A kiosk pays one collector a second from its sheet, and the manager calls `POST /matching`.
- Right answer: 200, with certificates, in seconds. With nobody paying, that run takes about 3 s. README.md allows any Postgres, and warns only that a drawing may lose to payments. The manager can't ask for a smaller run.
- Five tries of five gave **503, each after 30 s**, and issued nothing. At 4 ms, two of five gave 503 after 20 s, and the others took 7 to 10 s. With no delay, all five took under a second.
- At 8 ms, delivering one bale a second in place of the payments gave 503 three times of three. Entering slips alone did no harm.

**More input for the earlier bugs:**
- Bug 1: with 1.46 million shares and a million payouts, listing the balances took 119 s.
- Bug 2: `Agbado O'ke` and `Agbado O’ke` become two areas. So do `Ọ̀yọ́` typed with dots below and with Yoruba's short lines below (U+0329), though NOTES.md says that the way accents were typed doesn't count.

### Known gaps that could hurt, for the owner to decide
README.md or NOTES.md names each of these, and I saw each happen. They're besides the eight above.
1. **An order that was entered again before rule 7 is still certified twice.** On 831f96b, fill PO-1 for 50 kg, cancel it and enter it again. After upgrading, the next run gives the sponsor 50 kg more, with no warning.
2. **A mistaken payment is for good.** If a kiosk pays the wrong entry, that collector is owed 0 without having had any cash. Closing the sheet doesn't bring it back, and nor can a payout be negative.
3. **Upgrading without stopping the old copies can leave no build able to start.** With 1.46 million slips and 83e350d still serving, the new build gave up partway, and slips waited up to 5 s. The old build then wouldn't start again. Once it was stopped, as README.md says, the new one finished in 18 s.
4. **A kiosk can work out a sponsor's bonus rate.** An entry of 17,500 kobo, for a collector whose only bale has 10,000 g certified, gives 1,750 a kilogram.
5. **A forged bale that an early build unbundled has no trail.** Its withdrawn certificate stays, and `GET /slips?bale_id=` lists nothing.
6. **Another program can add a line to a sponsor's order,** and the next run fills it.

No page names these, and an owner may not mind them:
- A filter that a list doesn't have is ignored. `GET /certificates?sponsor_id=99` gives the manager every sponsor's, and `GET /bonuses?status=in_force` includes withdrawn shares.
- A route that takes no fields ignores any that it's sent, so `POST /matching` with `{"dry_run": true}` issues real certificates. Routes that take fields refuse unknown ones.
- A name or a withdrawal's reason can be a lone zero-width space, which shows as blank.
