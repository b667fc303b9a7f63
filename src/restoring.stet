// Restoring a withdrawn certificate. Its weight and its place in the order were set free when it
// was withdrawn, so it comes back only if nothing has taken them since.
import error
import sql { Row }
import server/db { Tx }
import server/http
import server/row
import server/verbs { Verbs }
import ./access { Manager }
import ./certificates { Certificate }
import ./matching
import ./orders
import ./turns

pub fn add_routes(edit router: http.Router<Text>) {
  router.change("POST /certificates/:number/restore", restore_certificate)
}

// A certificate's bale as it stands today, and what has become of its own receipt.
data Source is Row { bale: matching.Bale, is_receipt_voided: Bool }

fn source_of(edit tx: Tx, manager: Manager, certificate: Certificate) -> Source {
  row.required(tx.one<Source>("""
    select bale.*, receipt.voided_at is not null as is_receipt_voided
    from {access.bales(manager.caller)}
      join {access.receipts(manager.caller)} on receipt.bale_id = bale.id
    where receipt.id = {certificate.receipt_id}
    """))
}

// A certificate's line as it stands today, and what has become of its order.
data Destination is Row { line: matching.Line, is_entered_again: Bool }

fn destination_of(edit tx: Tx, manager: Manager, certificate: Certificate) -> Destination {
  row.required(tx.one<Destination>("""
    select order_line.*,
      exists (select 1 from {orders.entered_again_as(manager, certificate.order_id)}) as is_entered_again
    from {access.order_lines(manager.caller)} where order_line.id = {certificate.line_id}
    """))
}

// Whether the rules that must always hold still would, with the certificate in force again.
spec fn is_restorable(certificate: Certificate, source: Source, destination: Destination) -> Bool {
  (bale, line) = (source.bale, destination.line)
  used = bale.certified_grams + bale.retired_grams + certificate.grams
  not certificate.retired
    and not source.is_receipt_voided
    and not destination.is_entered_again
    and used <= bale.purchased_grams
    and used <= (bale.accepted_grams else 0)
    and line.filled_grams + certificate.grams <= line.grams
}

// Restoring is no way around a run: it never takes more than a run could give that line from that
// bale today.
pub proof fn restoring_takes_no_more_than_a_run(
  certificate: Certificate,
  source: Source,
  destination: Destination,
) {
  spec bale = source.bale
  spec line = destination.line

  require (bale.material, bale.area_id) == (line.material, line.area_id)
  require line.first_day <= bale.first_day, bale.last_day <= line.last_day

  claim if is_restorable(certificate, source, destination) {
    certificate.grams <= matching.fill(line, [bale])[0]
  }
}

// The refusals that are for good come first, so that the manager withdraws nothing in vain.
fn check_restorable(certificate: Certificate, source: Source, destination: Destination) {
  claim succeeds == is_restorable(certificate, source, destination)

  if certificate.retired {
    fail error.conflict("A retired certificate can't be restored.", code: "retired")
  }

  if source.is_receipt_voided {
    fail error.conflict("Its receipt was voided, so it can't be restored.", code: "receipt_voided")
  }

  if destination.is_entered_again {
    fail error.conflict(
      "Its order was canceled, and another has that reference. Cancel the other and withdraw its certificates first.",
      code: "order_entered_again",
    )
  }

  if certificate.grams > source.bale.free_grams() {
    fail error.conflict(
      "Its weight has since been certified again or retired. Any certificate that has it now has to be withdrawn first.",
      code: "bale_has_no_room",
    )
  }

  if certificate.grams > destination.line.needed_grams() {
    fail error.conflict(
      "Its order line no longer needs that much. Withdraw what has filled it since.",
      code: "line_has_no_room",
    )
  }
}

fn restore_certificate(manager: Manager, edit tx: Tx, number: Int) -> Certificate {
  // It restores that certificate alone, and only if what it has just read allows that.
  claim restore.calls.size <= 1
  claim before restore(_, _, restored) {
    restored == number and any certificates.find(_, _, asked) returned found {
      asked == number
        and found.status == :withdrawn
        and any source_of(_, _, of_source) returned source {
          of_source == found and any destination_of(_, _, of_destination) returned destination {
            of_destination == found and is_restorable(found, source, destination)
          }
        }
    }
  }

  // It doesn't succeed without restoring, unless the certificate was in force.
  claim if succeeds {
    (any restore returned restored { restored == result })
      or any certificates.find returned found { found.status == :in_force and found == result }
  }

  turns.take_alone(edit tx, manager)
  certificate = certificates.find(edit tx, manager, number)
  if certificate.status == :in_force { return certificate }

  source = source_of(edit tx, manager, certificate)
  destination = destination_of(edit tx, manager, certificate)
  check_restorable(certificate, source, destination)
  restore(edit tx, manager, number)
}

// Its shares were never deleted, and count again as soon as it's in force.
fn restore(edit tx: Tx, manager: Manager, number: Int) -> Certificate {
  restored = row.required(tx.execute_one<Certificate>("""
    update {access.writable_certificates(manager)}
    set status = 'in_force', restored_at = now(), withdrawn_at = null, withdrawal_reason = null
    where number = {number} returning *
    """))

  certificates.update_totals(edit tx, manager, [restored])
  restored
}
