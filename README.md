# Plastic Recovery Certificates

Drink makers pay a buyback network in Lagos to recover plastic. This service keeps the network's records, and certifies plastic for those sponsors only when the kiosk that bought it and the recycler that received it both support the weight. It also works out the bonuses that the plastic's collectors have earned. It's an HTTP service that keeps its data in Postgres.

The work goes in four steps:
1. A **kiosk** buys plastic from **collectors**. It records each purchase on a **slip**, and bundles its slips into **bales**.
2. A **recycler** cleans and weighs each bale, and gives it a **receipt**.
3. The **manager** enters **sponsors' orders**, and runs the **matching**. A run fills the orders' lines from bales of the right material, area and period. It issues numbered **certificates**, each with a **bonus** for its bale's collectors.
4. The manager pays those bonuses directly, or sends a kiosk the cash with a **sheet** that says whom to pay.

NOTES.md has the rules in full, and AGENTS.md says how to work on the code.

## Trying it
You need Stet, Postgres 14 or later, bash, openssl, and curl 7.82 or later. From the top of this project, these commands build the service and start it at http://127.0.0.1:8080. It gets a development database of its own, which is empty the first time.

    stet build
    export ADMIN_TOKEN=$(openssl rand -hex 16)
    kit/bin/with-database tmp/main &
    until curl -s 127.0.0.1:8080/healthz; do sleep 1; done

In the same shell, add an area and an account for each party. `ADMIN_TOKEN` signs in the first manager, who issues the others' tokens. The ids below are those that an empty database gives.

    call() { curl -s "127.0.0.1:8080$2" -H "Authorization: Bearer $1" ${3:+--json "$3"}; echo; }
    token() { call $ADMIN_TOKEN /accounts/$1/token '{}' | cut -d'"' -f4; }

    call $ADMIN_TOKEN /areas '{"name": "Ikeja"}'
    call $ADMIN_TOKEN /accounts '{"name": "Allen Avenue", "role": "kiosk", "area_id": 1}'
    call $ADMIN_TOKEN /accounts '{"name": "Ogba Mill", "role": "recycler"}'
    call $ADMIN_TOKEN /accounts '{"name": "Eko Cola", "role": "sponsor"}'
    KIOSK=$(token 2) RECYCLER=$(token 3) SPONSOR=$(token 4)

The kiosk buys 100 kg of PET from Chidi and bundles it, and the recycler accepts 80 kg of that.

    call $KIOSK /collectors '{"name": "Chidi"}'
    call $KIOSK /slips '{"reference": "A-1", "collector_id": 1, "material": "pet",
      "grams": 100000, "paid_kobo": 2000000, "purchased_on": "2026-12-15"}'
    call $KIOSK /bales '{"recycler_id": 3, "slip_ids": [1]}'
    call $ADMIN_TOKEN '/bales?status=waiting'     # bale 1 is waiting for its receipt
    call $RECYCLER /receipts '{"bale_id": 1, "reference": "W-1", "accepted_grams": 80000}'

The manager enters the sponsor's order for 500 kg, and runs the matching. It certifies the 80 kg that both scales support.

    call $ADMIN_TOKEN /orders '{"sponsor_id": 4, "reference": "PO-1", "lines": [{"material": "pet",
      "area_id": 1, "first_day": "2026-12-01", "last_day": "2026-12-31", "grams": 500000,
      "bonus_kobo_per_kg": 1500}]}'
    call $ADMIN_TOKEN /matching '{}'
    call $SPONSOR /certificates/1                 # grams is 80000
    call $ADMIN_TOKEN '/orders?status=unfilled'   # filled_grams is 80000
    call $ADMIN_TOKEN /collectors/1/balance       # owed_kobo is 120000

Last, the kiosk pays Chidi that bonus from a sheet.

    call $ADMIN_TOKEN /sheets '{"kiosk_id": 2}'      # the manager sends total_kobo in cash
    call $KIOSK /sheets/1/entries
    call $KIOSK /sheets/1/pay '{"collector_id": 1}'  # the kiosk then hands over paid_kobo
    call $ADMIN_TOKEN /sheets/1/close '{}'           # it owes back total_kobo less paid_kobo

To stop the service and its database, run `kill $!`.

## Using the API
A caller sends their token as `Authorization: Bearer TOKEN`. Kiosks, recyclers and sponsors reach only their own slips, bales, receipts, orders, certificates and sheets.

- Weights are whole grams, and money is whole kobo. A material is `pet`, `hdpe`, `pvc`, `ldpe`, `pp` or `ps`.
- A list has up to 100 `items`. If it has a `next`, pass that as `after` to get the following page.
- A list ignores a filter that it doesn't have, so `GET /certificates?sponsor_id=4` gives the manager every sponsor's certificates.
- A route that takes no fields ignores its body, so `POST /matching` with `{"dry_run": true}` issues real certificates. A route that takes fields refuses any that it doesn't know.
- A name or a reason can look blank, since an invisible character such as a zero-width space is enough for one.
- A refusal has an `error`, and may have a `code` or the `field` at fault.
- A write that's repeated within a day under the same `Idempotency-Key` header is done once, except that a token is always replaced or revoked. So a kiosk that loses the reply to a payment can repeat it under its key, or else read that entry's `paid_kobo`.

### Naming areas
An order is filled only from its own area, so an area can't be added twice. Its name is kept as it's typed, and gives `name_taken` if another has the same letters, digits and accents.

Nothing else counts: not case, spaces, punctuation, symbols such as `&`, invisible characters, or the apostrophes that Unicode calls letters, such as `ʼ`. So `Ward 1-2` clashes with `Ward 12`, and all names with no letter, digit or accent are one name. Nor does it matter how an accent was typed, and Yoruba's short line below a letter counts as its dot below.

The rule goes no further. A missing accent makes another area, so `Epe` and `Ẹ̀pẹ́` can be two. So does another spelling, or a look-alike letter from another alphabet, such as a Cyrillic `о`. But the database also refuses a name whose lower case is another's in its own locale, as `İlasa` and `Ilasa` are in some.

### Correcting a mistake
Records are never edited.
- **A wrong slip or receipt** is voided and entered again. A slip has to leave its bale first, by unbundling it, and a bale can't be unbundled until its receipt is voided.
- **A wrong order** is canceled. It can be entered again once its certificates are withdrawn, or what's left of it can be entered under a new reference.
- **A wrong certificate** is withdrawn. If its plastic must never be certified again, retire it in the same request, and do that before you void its receipt.
- **A wrong withdrawal** is undone by restoring the certificate. If a run has issued another in its place, find that one by `bale_id` or `order_id`, withdraw it without retiring it, and restore the first before the next run. NOTES.md says when restoring is refused.

### Routes
| Route | Who may call it | Its fields or filters, or what it does |
|-|-|-|
| `POST /areas` | manager | `name` |
| `GET /areas` | anyone signed in | |
| `POST /accounts` | manager | `name`, `role` (`manager`, `kiosk`, `recycler` or `sponsor`), and a kiosk's `area_id` |
| `GET /accounts` | manager | |
| `POST`, `DELETE /accounts/:id/token` | manager | Replaces or revokes the account's token |
| `GET /recyclers` | kiosk | |
| `POST`, `GET /collectors` | kiosk, manager | `name` |
| `POST /slips` | kiosk | `reference`, `collector_id`, `material`, `grams`, `paid_kobo`, `purchased_on` |
| `GET /slips` | kiosk, manager | `status` (`loose`, `baled` or `void`), `bale_id` (the slips that the bale held, even if it's been unbundled) |
| `POST /slips/:id/void` | kiosk, manager | |
| `POST /bales` | kiosk | `recycler_id`, `slip_ids` |
| `GET /bales`, `/bales/:id` | kiosk, recycler, manager | `status` (**`waiting`**, `received` or `unbundled`) |
| `POST /bales/:id/unbundle` | kiosk, manager | |
| `POST /receipts` | recycler | `bale_id`, `reference`, `accepted_grams` |
| `GET /receipts` | recycler, manager | `bale_id` |
| `POST /receipts/:id/void` | manager | `reason` |
| `POST /orders` | manager | `sponsor_id`, `reference`, `lines`, as in the example |
| `GET /orders`, `/orders/:id` | sponsor, manager | `status` (**`unfilled`**, `filled` or `canceled`) |
| `POST /orders/:id/cancel` | manager | |
| `POST /matching` | manager | Issues up to 100 certificates. Call it again while `has_more` is true |
| `GET /certificates`, `/certificates/:number` | sponsor, manager | `status` (`in_force` or `withdrawn`), `order_id`, `bale_id` |
| `POST /certificates/:number/withdraw` | manager | `reason`, which the sponsor sees, and `retire` (false by default). If that's true, the weight is never certified again, and shows as the certificate's `retired` and in its bale's `retired_grams` |
| `POST /certificates/:number/restore` | manager | Puts a withdrawn certificate and its bonus back in force, with a `restored_at` that the sponsor sees |
| `GET /bonuses` | manager | `certificate_number`, `collector_id` |
| `GET /collectors/:id/balance` | manager | Gives `earned_kobo`, `paid_kobo`, `owed_kobo`, and the `held_kobo` that's waiting on sheets |
| `GET /balances` | manager | Everyone whose `owed_kobo` or `held_kobo` isn't 0 |
| `POST /payouts` | manager | `collector_id`, `reference`, `kobo` |
| `GET /payouts` | manager | `collector_id`, `sheet_id` |
| `POST /sheets` | manager | `kiosk_id`, and `min_kobo` (1 by default), below which nobody gets an entry |
| `GET /sheets`, `/sheets/:id` | kiosk, manager | `status` (`open` or `closed`), `kiosk_id` |
| `GET /sheets/:id/entries` | kiosk, manager | `status` (`waiting`, `paid` or `released`), `collector_id` |
| `POST /sheets/:id/pay` | that sheet's kiosk | `collector_id`. The reply's `paid_kobo` is the cash to hand over |
| `POST /sheets/:id/close` | manager | Releases the entries that are waiting |
| `GET /healthz` | anyone | |

## Running it for real
Set these variables, and run the built program directly. It makes its own tables, and any number of copies can share a database.

| Variable | What it sets |
|-|-|
| `DATABASE_URL` | The database, on Postgres 14 or later |
| `ADMIN_TOKEN` | The first manager's token. The service doesn't start unless that has at least 16 bytes |
| `HOST`, `PORT` | Where it listens, which is 127.0.0.1 and 8080 by default |
| `HOSTS` | The names that it answers to |

The first manager is account 1, and signs in only by `ADMIN_TOKEN`. Replacing or revoking that account's token gives 409 `token_is_a_setting`. To lock that manager out, change `ADMIN_TOKEN` and restart every copy.

`GET /healthz` doesn't check the database, so it gives 200 even while that's down and other requests get 503.

### How long the work takes
Payments and receipts wait while the manager's run, voiding or drawing is under way, and can hold up other requests meanwhile. With 40 kiosks each paying once a second, slips waited 2 s during a voiding of 20,000 certificates. Such a voiding takes about five seconds.

With 40 kiosks and 1,000 days of history (4 million shares), drawing a sheet for 500 collectors takes about a second, and listing every balance about seven. That list has to add up settled collectors too, so it takes as long when few are owed anything. Any request is given up after 30 s.

### Upgrading from an earlier build
Stop the earlier build's copies first. They don't take turns with this one's, and won't start again. One that had no pay sheets knows nothing of held money, and one that couldn't retire weight can't bundle once the new build has changed the tables.

An earlier build may have left records that this one wouldn't make:
- A token that it issued to account 1 no longer works.
- Two areas whose names now clash stay two areas.
- A bale that it unbundled lists no slips, if that build kept no record of them.
- An order that it let be entered again, while the canceled one had a certificate in force, stays and is still filled.

## What's proved, and what's only tested
The proofs cover what the service decides from the figures that it has read. They stop at the SQL. So it's only tested that it finds the right lines, bales, collectors, balances and dues, hands them on correctly and oldest first, and saves the answers. No rule about the saved rows is proved, but the database checks many (see below).

**Proved,** of a matching run (src/matching.stet and src/issuing.stet):
- It takes nothing from a bale with no receipt. It never takes a bale's certified and retired weight, together, past what was purchased or what was accepted. So retiring a certificate frees none of its weight.
- A line gets only bales of its material and area whose first and last days are in its period, and no more weight than it still needs.
- Nobody jumps the queue. A bale goes to a line only if each earlier line that it fits is full, and each earlier bale that fits the line is used up.
- What one bale gives one line in a run is a single certificate, so its bonus is rounded down only once.
- Its limit is 100 certificates. If the most crowded of the bales that those would come from has over 50 collectors, the limit is 5,000 divided by that number, rounded down.
- Unless it reaches that limit, none of the lines that it looks at is left short while a bale that it found could give it a gram. It looks only at the first 100 lines that can be filled, so a small run may still leave work. That `has_more` then says so is only tested.
- A run that succeeds has issued what was planned by these rules, and nothing else.

**Proved,** of a bonus (src/bonus_math.stet):
- It's the weight times the rate, rounded down to a kobo.
- Its shares add up to it exactly. None is negative, and each is less than a kobo from that collector's exact share by weight.

**Proved,** of paying and restoring, when they succeed. That they're refused only when they should be is only tested.
- A direct payout is no more than its collector is owed, and takes none of what's held for them.
- Drawing a sheet saves just one. Each collector's entry is for the smaller of their due at that kiosk and what they're owed less what's held. It's left out if that's below `min_kobo`, and there are no other entries.
- A kiosk's payment saves one payout, on an entry that's waiting. It's the smallest of the entry's amount, the due and what's owed, and is at least a kobo. The reply's `paid_kobo` is that amount.
- Restoring puts back only the certificate that was asked for. That must be withdrawn and not retired, its receipt must stand, its order mustn't have been entered again under its reference, and its bale and its line must have room for all of its weight. Unlike a run, restoring may serve a canceled order, or go ahead of an older one.

**Proved,** of every route, including any that's added later. This trusts src/access.stet, and its part src/ledger.stet, to offer no other way to the tables.
- Only a run, a withdrawal and a restoring can write certificates, and only a run can write bonuses. Voiding a receipt does so by a withdrawal.
- Only a direct payout and a kiosk's payment can write payouts.
- Only drawing a sheet can write entries, and only drawing or closing one can write sheets.
- Before a request writes certificates, sheets or payouts, it has asked for its turn in that transaction (src/turns.stet), and a kiosk's payment has asked to lock its collector. That it asks before it reads, and that this keeps others out, is only tested.
- Paying is a kiosk's only request that can read a collector's dealings at other kiosks. That it gives away no more than the amount to pay is only tested.

**Checked by the database** at every commit, whichever route or program writes (src/schema.sql lists each rule):
- A bale's weight, material and days agree with its slips and its one receipt, which is from its own recycler. A slip is in at most one bale, and leaves it only if that's unbundled.
- The record of a bale's slips has every slip that it held and no other, and is never edited or deleted.
- The certificates in force add up to no more than their bale supports, or than their line ordered. Each meets its line's conditions, and none is in force on a voided receipt.
- Retired weight counts against what its bale supports, under any later receipt too, and that bale can't be unbundled. A certificate is retired only as it's withdrawn, and stays retired and withdrawn.
- A new order doesn't have the sponsor and reference of a canceled one with a certificate in force. A canceled order's certificate isn't restored while another order with its sponsor and reference is uncanceled, or has one in force.
- Certificate numbers have no gaps, and a certificate is never deleted or renumbered. A restored one has all that it was issued with, including its shares. It has a `restored_at`, which a later withdrawal keeps.
- A new certificate's bonus is at its line's rate, and it has a share for each collector who sold into its bale and for nobody else. The shares add up to the bonus, and each is less than a kobo from the exact one. No share can be added later. A new payout is no more than the collector is owed.
- After a new sheet or a direct payout, each of its collectors is still owed all that's held for them. A kiosk has at most one open sheet, whose total is the sum of its entries, and no entry can be added later.
- An entry has at most one payout, which is no more than its amount and is made while its sheet is open. A sheet's `paid_kobo` isn't stored, but added up from those payouts, so it can't change once the sheet is closed.
- Slips, bales, receipts, order lines, shares, payouts, sheets and entries are never deleted. What was entered on those, on an order or on a certificate is never edited, and nor is an account's role or area. Voiding, unbundling, canceling and closing are final.

The database doesn't stop another program from adding a line to an earlier order, though no route does that. It doesn't compare an entry or its payout with the collector's due. Anyone who may alter the tables can turn the checks off.

**Only tested:**
- Who may see and do what. Each route is tried by every role, and on another party's records.
- That no reply or refusal to a kiosk, a recycler or a sponsor depends on dealings that they have no part in, except that those may lower an entry or its payment, or leave it out. Scenes are played with and without those, and the replies compared. Timing isn't compared, and a new record's id does show how many came before it (see NOTES.md).
- That the oldest orders and bales come first, who gets a spare kobo, and the manager's lists. Random histories, with orders entered again, certificates retired or restored, and sheets paid, are compared with a plain model, down to each bale's slips, each sheet's entries and each collector's share and balance.
- That a token which is said to be revoked or replaced never signs in again.
- That a refused restoring changes nothing. Each request is one transaction, which a refusal rolls back.
- That a new area's name differs from every other in its letters, digits or accents.
- That kiosks' work doesn't make the manager's fail, even if that takes many seconds, and that two requests which overlap end as if one had come first.
- Races, crashes and retries. The largest requests are sent to two copies of the built server while a kiosk is at work. So is a drawing of 5,000 entries from 200,000 shares.
- That a drawing or a page of balances reads only the shares of the collectors that it looks at. slow/long_history.py times both on years of history, and is run by hand.

Nothing here can tell whether a kiosk's or a recycler's scale told the truth.
