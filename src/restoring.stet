// Restoring a withdrawn certificate. Its weight and its place in the order were set free when it
// was withdrawn, so it comes back only if nothing has taken them since.
import error
import sql { Row }
import server/db { Tx }
import server/http
import server/row
import server/verbs { Verbs }
import ./access { Manager }
import ./certificates { Certificate }
import ./fields { Grams }
import ./matching
import ./orders
import ./turns

pub fn add_routes(edit router: http.Router<Text>) {
  router.change("POST /certificates/:number/restore", restore_certificate)
}

// How things stand today with a certificate's own receipt, its bale and its line.
data Circumstances is Row {
  is_receipt_voided: Bool,
  accepted_grams: Grams,
  purchased_grams: Grams,
  certified_grams: Grams,
  retired_grams: Grams,
  ordered_grams: Grams,
  filled_grams: Grams,
}

fn circumstances_of(edit tx: Tx, manager: Manager, number: Int) -> Circumstances {
  row.required(tx.one<Circumstances>("""
    select receipt.voided_at is not null as is_receipt_voided, receipt.accepted_grams,
      bale.purchased_grams, bale.certified_grams, bale.retired_grams,
      order_line.grams as ordered_grams, order_line.filled_grams
    from {access.certificates(manager.caller)}
      join {access.receipts(manager.caller)} on receipt.id = certificate.receipt_id
      join {access.bales(manager.caller)} on bale.id = certificate.bale_id
      join {access.order_lines(manager.caller)} on order_line.id = certificate.line_id
    where certificate.number = {number}
    """))
}

// Whether the rules that must always hold still would, with the certificate in force again.
spec fn is_restorable(
  certificate: Certificate,
  now: Circumstances,
  is_entered_again: Bool,
) -> Bool {
  not certificate.retired
    and not now.is_receipt_voided
    and not is_entered_again
    and now.certified_grams + now.retired_grams + certificate.grams <= now.purchased_grams
    and now.certified_grams + now.retired_grams + certificate.grams <= now.accepted_grams
    and now.filled_grams + certificate.grams <= now.ordered_grams
}

// Restoring is no way around a run: it never takes more than a run could give that line from that
// bale today.
pub proof fn restoring_takes_no_more_than_a_run(
  certificate: Certificate,
  now: Circumstances,
  bale: matching.Bale,
  line: matching.Line,
) {
  require (bale.material, bale.area_id) == (line.material, line.area_id)
  require line.first_day <= bale.first_day, bale.last_day <= line.last_day
  require bale.purchased_grams == now.purchased_grams
  require bale.accepted_grams == some(now.accepted_grams)
  require (bale.certified_grams, bale.retired_grams) == (now.certified_grams, now.retired_grams)
  require (line.grams, line.filled_grams) == (now.ordered_grams, now.filled_grams)
  claim if is_restorable(certificate, now, false) {
    certificate.grams <= matching.fill(line, [bale])[0]
  }
}

// The refusals that are for good come first, so that the manager withdraws nothing in vain.
fn check_restorable(certificate: Certificate, now: Circumstances, is_entered_again: Bool) {
  claim succeeds == is_restorable(certificate, now, is_entered_again)

  if certificate.retired {
    fail error.conflict("A retired certificate can't be restored.", code: "retired")
  }

  if now.is_receipt_voided {
    fail error.conflict("Its receipt was voided, so it can't be restored.", code: "receipt_voided")
  }

  if is_entered_again {
    fail error.conflict(
      "Its order was canceled, and another has that reference. Cancel the other and withdraw its certificates first.",
      code: "order_entered_again",
    )
  }

  supported = min(now.purchased_grams, now.accepted_grams)
  if certificate.grams > supported - now.certified_grams - now.retired_grams {
    fail error.conflict(
      "Its weight has since been certified again or retired. Any certificate that has it now has to be withdrawn first.",
      code: "bale_has_no_room",
    )
  }

  if certificate.grams > now.ordered_grams - now.filled_grams {
    fail error.conflict(
      "Its order line no longer needs that much. Withdraw what has filled it since.",
      code: "line_has_no_room",
    )
  }
}

fn restore_certificate(manager: Manager, edit tx: Tx, number: Int) -> Certificate {
  // It restores that certificate alone, and only if what it has just read allows that.
  claim restore.calls.size <= 1
  claim before restore(_, _, restored) {
    restored == number and any certificates.find(_, _, asked) returned found {
      asked == number
        and found.status == :withdrawn
        and any circumstances_of(_, _, whose) returned standing {
          whose == number and any orders.is_entered_again(_, _, order_id) returned answer {
            order_id == found.order_id and is_restorable(found, standing, answer)
          }
        }
    }
  }

  // It doesn't succeed without restoring, unless the certificate was in force.
  claim if succeeds {
    (any restore returned restored { restored == result })
      or any certificates.find returned found { found.status == :in_force and found == result }
  }

  turns.take_alone(edit tx, manager)
  certificate = certificates.find(edit tx, manager, number)
  if certificate.status == :in_force { return certificate }

  now = circumstances_of(edit tx, manager, number)
  is_entered_again = orders.is_entered_again(edit tx, manager, certificate.order_id)
  check_restorable(certificate, now, is_entered_again)
  restore(edit tx, manager, number)
}

// Its shares were never deleted, and count again as soon as it's in force.
fn restore(edit tx: Tx, manager: Manager, number: Int) -> Certificate {
  restored = row.required(tx.execute_one<Certificate>("""
    update {access.writable_certificates(manager)}
    set status = 'in_force', restored_at = now(), withdrawn_at = null, withdrawal_reason = null
    where number = {number} returning *
    """))

  certificates.update_totals(edit tx, manager, [restored])
  restored
}
