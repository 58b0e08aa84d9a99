// Audits each generated firm twice, with a change in between that should make no difference to some
// part of the result. These hold the audit against itself, and use no model.
import ../audit
import ../money { Percent }
import ../policy { Policy }
import ../records { InvalidRecords }
import ../samples { Offset, day }
import ../subcontractor { Certificate }
import ./firms { Contractor, Terms, Worker, World, slip_numbers }
import ./supplying { request_for, supply }

test "listing a certificate again changes nothing, or is refused if the two disagree" (
  terms: Terms,
  contractor: Contractor,
  pick: u8,
  place: u8,
  canceled_from: Offset?,
) {
  if contractor.papers.is_empty() { return }
  world = World { terms, workers: [], contractors: [contractor] }
  var records = world.records()
  edit certificates = records.subcontractors[0].certificates
  listed = certificates[Int(pick) % certificates.size]
  again = Certificate { ..listed, canceled_from: canceled_from.map(number => day(number)) }
  certificates.insert(Int(place) % (contractor.papers.size + 1), again)
  if again != listed and listed.coverage is :workers_compensation {
    expect audit.run(world.policy(), records) fails InvalidRecords { payee: "Contractor 0", .. }
  } else {
    expect audit.run(world.policy(), records) == audit.run(world.policy(), world.records())
  }
}

test "without materials, the minimum for labor changes nothing" (world: World, percent: Percent) {
  var records = world.records()
  for edit contractor in records.subcontractors {
    for edit invoice in contractor.invoices { invoice.materials = 0 }
  }

  expect audit.run(Policy { ..world.policy(), minimum_labor_percent: percent }, records)
    == audit.run(Policy { ..world.policy(), minimum_labor_percent: 0 }, records)
}

test "listing other pay changes no line for a wage or an invoice" (world: World) {
  var records = world.records()
  lines = audit.run(world.policy(), records).ledger
  for edit employee in records.employees { employee.other_pay.clear() }
  expect audit.run(world.policy(), records).ledger == lines.filter(line => line.kind is none)
}

test "giving an overtime rate never shifts other pay" (world: World) {
  var records = world.records()
  before = audit.run(world.policy(), records).ledger.filter(line => line.kind is not none)
  for i in 0..world.workers.size {
    supply(edit records, request_for("Worker {i}", :overtime_rates, slip_numbers))
  }

  expect audit.run(world.policy(), records).ledger.filter(line => line.kind is not none) == before
}

test "the order of the records changes no amount" (world: World) {
  var records = world.records()
  records.employees.reverse()
  records.subcontractors.reverse()
  for edit employee in records.employees {
    employee.classes = Set.of(employee.classes.keys().reversed())
    employee.wages.reverse()
    employee.time_records.reverse()
    employee.other_pay.reverse()
  }

  for edit contractor in records.subcontractors {
    contractor.invoices.reverse()
    contractor.certificates.reverse()
  }

  expect audit.run(world.policy(), records).premium
    == audit.run(world.policy(), world.records()).premium
}
