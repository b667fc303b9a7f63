# Notes

## Rules that must always hold
1. A bale never backs more weight than the kiosk bought or the recycler accepted, and backs nothing until it has a receipt.
2. No gram is certified twice: a slip is in one bale, a bale has one receipt, and each gram of it is on at most one certificate in force.
3. A sponsor gets only the material, area and collection period that they ordered, and no more weight than they ordered.
4. Certificates are numbered 1, 2, 3 and so on, with no gaps. A withdrawn one keeps its number.
5. Collectors get all of a certificate's bonus, shared by the weight that each sold, and no payout is more than its collector is owed.
6. Only a kiosk records its purchases, only the bale's recycler reports its weight, and no kiosk, recycler or sponsor sees another's dealings. Dealings elsewhere may lower an entry on a kiosk's pay sheet or its payment, or leave it out, and show in no other way.
7. No sponsor is certified twice for one order because it was entered again under its reference. Orders that were entered again before this rule are left as they are (see README.md).
8. Retired weight is never certified again, whatever is voided, unbundled or entered afterward.
9. The slips behind a certificate can always be listed, unless its bale was unbundled before their record was kept (see README.md).
10. What one pay sheet holds is never put on another sheet or paid directly.
11. An entry is paid at most once, never above its amount, and never above what its collector is then owed.
12. A sheet's `paid_kobo` is exactly the sum of its payouts, and never changes once it's closed.
13. A restored certificate has exactly the number, weight and bonus shares that it was issued with.
14. A request that's refused changes nothing.
15. Kiosks' ordinary work never makes a run, a voiding or a drawing fail.
16. A token that a manager is told is revoked or replaced never signs in again.

## Other rules
### References
- A slip's reference is used once by its kiosk, a receipt's by its recycler, an order's by its sponsor and a payout's by the network, and a repeat gives `reference_taken`. Case doesn't count, but punctuation does, so A-1, A/1, A1 and A-01 are four, and nothing stops one paper from being entered under each. Voiding frees a reference. Canceling frees an order's once none of its certificates is in force, and until then a repeat gives `has_certificates`, unless an uncanceled order has it too.

### Slips, bales and receipts
- A slip can't be dated after today in Lagos, and no date is before 2000. It may be entered however late, so a kiosk can choose which order's period it falls in. Only `recorded_at` shows that.
- A bale holds one material from one kiosk, and its area is the kiosk's. A kiosk that moves needs a new account.
- A recycler may accept nothing, or more than was purchased.
- An unbundled bale keeps its weight and its days. Each slip on its list is shown as it stands today.

### Matching and bonuses
- The manager starts each matching run. Nothing is certified in between, which leaves time to void a doubtful receipt.
- A run serves orders in the order they were entered, and each line from the bales whose first slip is oldest. It doesn't hold a bale back for a later order that has no other.
- A period includes its first and its last day. A bale that was collected partly outside a line's period doesn't count for that line at all, since nobody can say whose plastic the recycler accepted.
- A certificate is for one bale and one line, and is issued even if the line is then only partly filled.
- Spare kobo of a bonus go to the collectors who lost most by rounding, and on a tie to whoever was registered first.

### Withdrawing, retiring and restoring
- Withdrawing a certificate opens its line again. Its weight goes back to its bale, unless it's retired.
- A bonus is withdrawn with its certificate. If it has been paid by then, the collector's balance may go negative, and later bonuses make that up first.
- Voiding a receipt withdraws its certificates. It retires nothing, and the next receipt may be for less than is retired. Canceling an order withdraws none.
- A bale with retired weight can't be unbundled. That gives `has_retired_weight`, with or without a receipt.
- Voiding, unbundling, canceling, withdrawing, restoring or closing a second time succeeds and changes nothing. But asking to retire a certificate that's withdrawn and not retired gives `already_withdrawn`.
- Restoring puts all of a certificate back in force, or none. It counts again for its line and its bale, and its shares in balances and dues. It changes no sheet's entries, and leaves a canceled order canceled.
- Restoring erases the time and the reason of the withdrawal. `restored_at` is the time of the latest restoring.
- Restoring never withdraws another certificate to make room. It's refused with 409 and the first of these codes that applies, of which the first two are for good:
  1. `retired`, if the certificate is.
  2. `receipt_voided`, if its receipt is, even if the bale has another.
  3. `order_entered_again`, if its order is canceled, and another of that sponsor's under the same reference is uncanceled or has a certificate in force. An uncanceled one counts even if it has no certificate yet, since a run would fill it, and so does one that was entered before rule 7.
  4. `bale_has_no_room`, if its bale can't give all of its weight.
  5. `line_has_no_room`, if its line needs less than that.

### Paying
- A payout is a record of money that's handed over elsewhere, and can't be undone.
- A collector's due at a kiosk is their bonuses in force from its bales, less what its sheets have paid them. A direct payout lowers what's owed, and no kiosk's due. So a kiosk may pay, out of a bonus from elsewhere, a due that was once paid directly.
- Drawing gives `sheet_open` if the kiosk has an open sheet, and otherwise `nothing_owed` if the new one would be empty.
- A waiting entry's whole amount is held, even once its bonuses are withdrawn, so more can be held than is owed. A direct payout that's owed, but is more than owed less held, gives `held`. That comes after `reference_taken` and `not_owed`.
- A kiosk's payment takes no account of what other sheets hold, or of `min_kobo`. An entry that's paid short is paid, and holds nothing.
- Paying is refused, in this order, for no entry (404), `already_paid`, `sheet_closed` and `not_owed`. After `not_owed` the entry is still waiting.

### Who sees what
- A bale's kiosk and recycler see how much of it is certified or retired, but not for whom. A sponsor sees both weights of each bale that their certificates are from.
- From an entry and its own bales' weights, a kiosk may work out a bonus rate, but not whose it is.
- All kiosks share one register of collectors. A collector has only an id and a name, which needn't be unique and can't be corrected, so a kiosk that picks the wrong Chidi gives the bonus to the wrong person.
- Ids are counted across the whole network. From the gaps in their own, a kiosk, a recycler or a sponsor can tell how many slips, bales, receipts, orders or sheets others have had, though not whose or what they say.
- A manager issues every token, and so can use one to act as a kiosk or a recycler. The party would only notice that their own token had stopped working.

### Limits
- The manager's changes to areas, orders, receipts, certificates, sheets and payouts are made one at a time, and payments and receipts wait for them. README.md says what else that can hold up.
- The most that's accepted: 10 tonnes and ₦100 million on a slip, 1,000 slips in a bale, 100 lines in an order, a million tonnes on a line or a receipt, and a bonus of ₦10,000 a kilogram.
