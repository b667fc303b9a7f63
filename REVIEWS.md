# Reviews

## 2027-01-09, at 835b9e2
Two bugs. I saw no weight certified twice, no gap in the numbers, no money that didn't add up, and nobody reach another's records.

### What I tried
All of it was over HTTP, on the built program and Postgres 15, with four cores.
- Strangers, wrong roles, other parties' records and revoked tokens. Repeated and reused idempotency keys. Odd names, dates, numbers and cursors. Ties for a spare kobo, and the largest bale and bonus.
- Restoring after a run, a voiding, a retiring, a canceling and a new order.
- 130,000 random writes from 12 callers to two copies, one of which was killed every 7 s, with lost replies retried. The numbers, weights, orders, sheets and balances all agreed afterward.
- A growing network: 40 kiosks with 500 collectors each. Each kiosk makes one bale a day, from 100 collectors' slips, and each bale gets one certificate. That's 4,000 shares a day, and I went on to 588 days. Matching didn't slow down.

I didn't try upgrading from an earlier build.

### Bugs, worst first
**1. Listing the balances takes minutes, and longer each month.**
- Input: in the network above, `GET /balances`, following `next` through its 200 pages, with nothing else going on.
- Right answer: the list in seconds. Postgres adds up all 20,000 collectors' bonuses in 0.3 s, and one collector's balance takes 0.01 s.
- It took 14 s after 50 days (200,000 shares), 65 s after 250 days, and **137 s** after 588 days, when the first page alone took 1.6 s. The list was the same length each time. README.md warns only about drawings.

**2. One area can be added twice, with different spacing.**
- Input: `POST /areas` with `Ibeju-Lekki`, and then with `Ibeju - Lekki`.
- Right answer: 409 `name_taken`. NOTES.md says that a name is used once "whatever its case, its spacing…".
- Both gave 201. So did `Ajeromi/Ifelodun` with `Ajeromi / Ifelodun`, and `Ebute Metta` with `EbuteMetta`. With a received bale from a kiosk in the first area and an order for the second, a run issued nothing, and nothing said why. No route merges areas or moves a kiosk.
- A non-breaking hyphen (U+2011), which looks the same as a plain one, also makes a second `Ibeju-Lekki`. README.md says that no two areas have names that read alike.

### Known gaps that could hurt, for the owner to decide
README.md or NOTES.md names each of these, and I saw each happen.
1. **Drawing a sheet fails once the network has enough history.** After 588 days, a sheet of 500 entries took 2.7 s with nothing else going on. While another kiosk paid one collector a second, three tries of three gave 503, each after about 17 s, and some of those payments waited 2 s. With a payment every two seconds it took 6 to 10 s. After 400 days it still worked, in up to 9 s.
2. **Restoring can certify a sponsor twice.** Withdraw PO-1's 50 kg certificate, cancel PO-1, and enter what's left as PO-1/2, as NOTES.md advises. A run fills that. Restoring the old certificate then gives 200, so the sponsor holds 100 kg, and the collector has both bonuses.
3. **Two mistakes still can't be taken back.** If the wrong certificate is withdrawn with `retire`, its number, weight and bonus are lost for good. If the wrong receipt is voided, its certificates can't be restored, even under a new receipt for the same weight.
4. **Voiding a receipt first makes it too late to retire.** Retiring then gives `already_withdrawn`. The recycler can enter another receipt, and the next run certifies the same plastic again.
5. **Restoring erases the withdrawal.** Nothing shows an auditor when the certificate was withdrawn, or why.
6. **A direct payout can send the cash to the wrong kiosk.** Ada earns 100,000 kobo at A and is paid directly, and then earns 50,000 at B. A's sheet, drawn first, holds that 50,000, and B's gives `nothing_owed`.
7. **Revoking the first manager's token seems to work.** `DELETE /accounts/1/token` gives 204, and `ADMIN_TOKEN` still signs in.
8. **An order can be left unfilled though the bales could fill it.** An older order for all of December took the only bale that fitted a newer one for its first ten days, and left a later bale unused.

These still hold too, and an earlier ticket chose to keep them: PO-1 and PO1 are both filled, a slip can be entered years late, two collectors can have one name, a manager can act as any kiosk, and a bale from 31 December and 1 January fills neither month.

One thing that no page names: `GET /healthz` gives 200 while the database is down and requests get 503.
