# Plastic Recovery Certificates

An HTTP service on Postgres for a buyback network. It fills sponsors' orders for recovered plastic only when kiosk purchase slips and a recycler's receipt support the same weight.

Kiosks record **slips** and bundle them into **bales**. A bale's recycler gives it a **receipt**. The manager enters sponsors' **orders** and runs the **matching**, which issues numbered **certificates** and collectors' **bonuses**. The manager pays those directly, or sends a kiosk cash with a **sheet** of whom to pay. NOTES.md has the finer rules and the limits.

## Running it
It needs Postgres 14 or later, and makes its own tables. Any number of copies can share a database.

    stet build
    export ADMIN_TOKEN=$(openssl rand -hex 16)
    kit/bin/with-database tmp/main &

That serves http://127.0.0.1:8080 on a development database. For a real one, set `DATABASE_URL` and run the program directly. `HOST` and `PORT` say where it listens, and `HOSTS` lists the names that it answers to.

`ADMIN_TOKEN` is the first manager's token, and account 1 signs in only by that. A token that an earlier build issued to it no longer works. To lock that manager out, change `ADMIN_TOKEN` and restart every copy.

To upgrade, stop the earlier build's copies first. They don't take turns with this one's, and won't start again. One that had no pay sheets knows nothing of held money, and one that couldn't retire weight can't bundle once the new build has changed the tables.

On an empty database, this takes one bale from purchase to certificate:

    call() { curl -s "127.0.0.1:8080$2" -H "Authorization: Bearer $1" ${3:+--json "$3"}; echo; }
    token() { call $ADMIN_TOKEN /accounts/$1/token '{}' | cut -d'"' -f4; }

    call $ADMIN_TOKEN /areas '{"name": "Ikeja"}'
    call $ADMIN_TOKEN /accounts '{"name": "Allen Avenue", "role": "kiosk", "area_id": 1}'
    call $ADMIN_TOKEN /accounts '{"name": "Ogba Mill", "role": "recycler"}'
    call $ADMIN_TOKEN /accounts '{"name": "Eko Cola", "role": "sponsor"}'
    KIOSK=$(token 2) RECYCLER=$(token 3) SPONSOR=$(token 4)

    call $KIOSK /collectors '{"name": "Chidi"}'
    call $KIOSK /slips '{"reference": "A-1", "collector_id": 1, "material": "pet",
      "grams": 100000, "paid_kobo": 2000000, "purchased_on": "2026-12-15"}'
    call $KIOSK /bales '{"recycler_id": 3, "slip_ids": [1]}'
    call $ADMIN_TOKEN '/bales?status=waiting'
    call $RECYCLER /receipts '{"bale_id": 1, "reference": "W-1", "accepted_grams": 80000}'

    call $ADMIN_TOKEN /orders '{"sponsor_id": 4, "reference": "PO-1", "lines": [{"material": "pet",
      "area_id": 1, "first_day": "2026-12-01", "last_day": "2026-12-31", "grams": 500000,
      "bonus_kobo_per_kg": 1500}]}'
    call $ADMIN_TOKEN /matching '{}'
    call $SPONSOR /certificates/1                 # 80000 grams
    call $ADMIN_TOKEN '/orders?status=unfilled'   # 80000 of 500000 filled
    call $ADMIN_TOKEN /collectors/1/balance       # 120000 kobo owed

And this has the kiosk pay that bonus:

    call $ADMIN_TOKEN /sheets '{"kiosk_id": 2}'      # send the kiosk total_kobo in cash
    call $KIOSK /sheets/1/entries
    call $KIOSK /sheets/1/pay '{"collector_id": 1}'  # then hand over paid_kobo
    call $ADMIN_TOKEN /sheets/1/close '{}'           # total_kobo less paid_kobo should come back

## Routes
Weights are whole grams, and money is whole kobo. A material is `pet`, `hdpe`, `pvc`, `ldpe`, `pp` or `ps`. Kiosks, recyclers and sponsors reach only their own slips, bales, receipts, orders, certificates and sheets.

| Route | Who | Body, or filters |
|-|-|-|
| `POST /areas` | manager | `name` |
| `GET /areas` | anyone signed in | |
| `POST /accounts` | manager | `name`, `role` (`manager`, `kiosk`, `recycler` or `sponsor`), and a kiosk's `area_id` |
| `GET /accounts` | manager | |
| `POST`, `DELETE /accounts/:id/token` | manager | Replaces or revokes the account's token. For account 1, both give 409 `token_is_a_setting` |
| `GET /recyclers` | kiosk | |
| `POST`, `GET /collectors` | kiosk, manager | `name` |
| `POST /slips` | kiosk | `reference`, `collector_id`, `material`, `grams`, `paid_kobo`, `purchased_on` |
| `GET /slips` | kiosk, manager | `status` (`loose`, `baled` or `void`), `bale_id` (the slips that the bale held, even if it's been unbundled) |
| `POST /slips/:id/void` | kiosk, manager | |
| `POST /bales` | kiosk | `recycler_id`, `slip_ids` |
| `GET /bales`, `/bales/:id` | kiosk, recycler, manager | `status` (**`waiting`**, `received` or `unbundled`) |
| `POST /bales/:id/unbundle` | kiosk, manager | |
| `POST /receipts` | recycler | `bale_id`, `reference`, `accepted_grams` |
| `GET /receipts` | recycler, manager | `bale_id` |
| `POST /receipts/:id/void` | manager | `reason` |
| `POST /orders` | manager | `sponsor_id`, `reference`, `lines`, as above |
| `GET /orders`, `/orders/:id` | sponsor, manager | `status` (**`unfilled`**, `filled` or `canceled`) |
| `POST /orders/:id/cancel` | manager | |
| `POST /matching` | manager | Issues up to 100 certificates, or fewer if their bales have over 50 collectors. Call it again while `has_more` is true |
| `GET /certificates`, `/certificates/:number` | sponsor, manager | `status` (`in_force` or `withdrawn`), `order_id`, `bale_id` |
| `POST /certificates/:number/withdraw` | manager | `reason`, which the sponsor sees, and `retire` (false by default). If that's true, the weight is never certified again, and shows as the certificate's `retired` and in its bale's `retired_grams` |
| `POST /certificates/:number/restore` | manager | Puts a withdrawn certificate and its bonus back in force, with a `restored_at` that the sponsor sees. See below for when that's refused |
| `GET /bonuses` | manager | `certificate_number`, `collector_id` |
| `GET /collectors/:id/balance` | manager | Gives `earned_kobo`, `paid_kobo`, `owed_kobo`, and the `held_kobo` that's waiting on sheets |
| `GET /balances` | manager | Everyone whose `owed_kobo` or `held_kobo` isn't 0 |
| `POST /payouts` | manager | `collector_id`, `reference`, `kobo` |
| `GET /payouts` | manager | `collector_id`, `sheet_id` |
| `POST /sheets` | manager | `kiosk_id`, and `min_kobo` (1 by default), below which nobody gets an entry |
| `GET /sheets`, `/sheets/:id` | kiosk, manager | `status` (`open` or `closed`), `kiosk_id` |
| `GET /sheets/:id/entries` | kiosk, manager | `status` (`waiting`, `paid` or `released`), `collector_id` |
| `POST /sheets/:id/pay` | that sheet's kiosk | `collector_id`. The reply's `paid_kobo` is the cash to hand over |
| `POST /sheets/:id/close` | manager | Releases the entries that are waiting |
| `GET /healthz` | anyone | |

An area's name is kept as it's typed, and gives `name_taken` if another has the same letters, digits and accents. Case, spaces, punctuation and invisible characters don't count, so `Ward 1-2` clashes with `Ward 12`. Nor does the way that an accent was typed, and Yoruba's short line below a letter counts as its dot below. The rule goes no further: a look-alike letter from another alphabet, such as a Cyrillic `о`, makes another area, and so does a missing accent or another spelling. Twins that an earlier build added stay two areas.

A certificate can't be restored once it's `retired` or its receipt is voided (`receipt_voided`). Nor can it while its canceled order has been entered again (`order_entered_again`), or while its weight or its place on the line is taken (`bale_has_no_room` or `line_has_no_room`). So if a run has already issued another in its place, withdraw that one without retiring it, and restore the first before the next run. `GET /certificates` finds it by `bale_id` or `order_id`.

A kiosk that loses the reply to a payment can read that entry's `paid_kobo`, or repeat the request under its `Idempotency-Key`.

Earlier builds kept no record of an unbundled bale's slips, so a bale that one of them unbundled lists none.

A list has up to 100 `items`. If it has a `next`, pass that as `after` for the following page. A refusal has an `error`, and may have a `code` or the `field` at fault. A write that's repeated within a day under the same `Idempotency-Key` header is done once, except that a token is always replaced or revoked.

## What's proved, and what isn't
The proofs cover what the service decides from the figures that it has read. They stop at the SQL. So it's only tested that it finds the right lines, bales, collectors, balances and dues, hands them on correctly and oldest first, and saves the answers. No rule about the saved rows is proved, but the database checks many (see below).

**Proved,** of a matching run (src/matching.stet and src/issuing.stet):
- It takes nothing from a bale with no receipt. It never takes a bale's certified and retired weight, together, past what was purchased or what was accepted. So retiring a certificate frees none of its weight.
- A line gets only bales of its material and area whose first and last days are in its period, and no more weight than it still needs.
- Nobody jumps the queue. A bale goes to a line only if each earlier line that it fits is full, and each earlier bale that fits the line is used up.
- What one bale gives one line in a run is a single certificate, so its bonus is rounded down only once.
- Its limit is 100 certificates. If the most crowded of the bales that those would come from has over 50 collectors, the limit is 5,000 divided by that number, rounded down.
- Unless it reaches that limit, none of the lines that it looks at is left short while a bale that it found could give it a gram. It looks only at the first 100 lines that can be filled, so a small run may still leave work. That `has_more` then says so is only tested.
- A run that succeeds has issued what was planned by these rules, and nothing else.

**Proved,** of a bonus (src/bonus.stet):
- It's the weight times the rate, rounded down to a kobo.
- Its shares add up to it exactly. None is negative, and each is less than a kobo from that collector's exact share by weight.

**Proved,** of paying and restoring, when they succeed. That they're refused only when they should be is only tested.
- A direct payout is no more than its collector is owed, and takes none of what's held for them.
- Drawing a sheet saves just one. Each collector's entry is for the smaller of their due at that kiosk and what they're owed less what's held. It's left out if that's below `min_kobo`, and there are no other entries.
- A kiosk's payment saves one payout, on an entry that's waiting. It's the smallest of the entry's amount, the due and what's owed, and is at least a kobo. The reply's `paid_kobo` is that amount.
- Restoring puts back only the certificate that was asked for. That must be withdrawn and not retired, its receipt must stand, its order mustn't have been entered again under its reference, and its bale and its line must have room for all of its weight. Unlike a run, restoring may serve a canceled order, or go ahead of an older one.

**Proved,** of every route, including any that's added later. This trusts src/access.stet to offer no other way to the tables.
- Only a run, a withdrawal and a restoring can write certificates, and only a run can write bonuses. Voiding a receipt does so by a withdrawal.
- Only a direct payout and a kiosk's payment can write payouts.
- Only drawing a sheet can write entries, and only drawing or closing one can write sheets.
- Before a request writes certificates, sheets or payouts, it has asked for its turn in that transaction (src/turns.stet), and a kiosk's payment has asked to lock its collector. That it asks before it reads, and that this keeps others out, is only tested.
- Paying is a kiosk's only request that can read a collector's dealings at other kiosks. That it gives away no more than the amount to pay is only tested.

**Checked by the database** at every commit, whichever route or program writes:
- A bale's weight, material and days agree with its slips and its one receipt, which is from its own recycler. A slip is in at most one bale, and leaves it only if that's unbundled.
- The record of a bale's slips has every slip that it held and no other, and is never edited or deleted.
- The certificates in force add up to no more than their bale supports, or than their line ordered. Each meets its line's conditions, and none is in force on a voided receipt.
- Retired weight counts against what its bale supports, under any later receipt too, and that bale can't be unbundled. A certificate is retired only as it's withdrawn, and stays retired and withdrawn.
- A new order doesn't have the sponsor and reference of a canceled one with a certificate in force. A canceled order's certificate isn't restored while another order with its sponsor and reference is uncanceled, or has one in force.
- Certificate numbers have no gaps, and a certificate is never deleted or renumbered. A restored one has all that it was issued with, including its shares. It has a `restored_at`, which a later withdrawal keeps.
- A new certificate's bonus is at its line's rate, and it has a share for each collector who sold into its bale and for nobody else. The shares add up to the bonus, and each is less than a kobo from the exact one. No share can be added later. A new payout is no more than the collector is owed.
- After a new sheet or a direct payout, each of its collectors is still owed all that's held for them. A kiosk has at most one open sheet, whose total is the sum of its entries, and no entry can be added later.
- An entry has at most one payout, which is no more than its amount and is made while its sheet is open. A sheet's `paid_kobo` isn't stored, but added up from those payouts, so it can't change once the sheet is closed.
- Slips, bales, receipts, order lines, shares, payouts, sheets and entries are never deleted. What was entered on those, on an order or on a certificate is never edited, and nor is an account's role or area. Voiding, unbundling, canceling and closing are final.

The database doesn't stop another program from adding a line to an earlier order, though no route does that. It doesn't compare an entry or its payout with the collector's due. Anyone who may alter the tables can turn the checks off.

**Only tested:**
- Who may see and do what. Each route is tried by every role, and on another party's records.
- That no reply or refusal to a kiosk, a recycler or a sponsor depends on dealings that they have no part in, except that those may lower an entry or its payment, or leave it out. Scenes are played with and without those, and the replies compared. Timing isn't compared, and a new record's id does show how many came before it (see NOTES.md).
- That the oldest orders and bales come first, who gets a spare kobo, and the manager's lists. Random histories, with orders entered again, certificates retired or restored, and sheets paid, are compared with a plain model, down to each bale's slips, each sheet's entries and each collector's share and balance.
- That a token which is said to be revoked or replaced never signs in again.
- That a refused restoring changes nothing. Each request is one transaction, which a refusal rolls back.
- That a new area's name differs from every other in its letters, digits or accents.
- That kiosks' work doesn't make the manager's fail, even if that takes many seconds, and that two requests which overlap end as if one had come first.
- Races, crashes and retries. The largest requests are sent to two copies of the built server while a kiosk is at work. So is a drawing of 5,000 entries from 200,000 shares.
- That a drawing or a page of balances reads only the shares of the collectors that it looks at. slow/long_history.py times both on years of history, and is run by hand.

Payments and receipts wait while the manager's run, voiding or drawing is under way. Voiding a receipt takes about five seconds for 20,000 certificates. With 40 kiosks and 1,000 days of history (4 million shares), drawing a sheet for 500 collectors takes about a second, and listing every balance about seven. That list has to add up settled collectors too, so it takes as long when few are owed anything. Any request is given up after 30 s.

Nothing here can tell whether a kiosk's or a recycler's scale told the truth.
