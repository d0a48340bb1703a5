// Explores a booking workflow, finds the two faults that together lose a customer's money, and
// checks the fix.
import fault_explorer { Faults, explore, replay }

// The outside world. Each operation has a mark, and returns false if it failed.
type Services { seats_held: Int = 0, payments: Int = 0, tickets: Int = 0, refunds_queued: Int = 0 }

fn Services.hold_seat(edit self, edit faults: Faults) -> Bool {
  if faults.should_fail("hold seat") { return false }
  @seats_held += 1
  true
}

fn Services.charge(edit self, edit faults: Faults) -> Bool {
  if faults.should_fail("charge") { return false }
  @payments += 1
  true
}

fn Services.issue_ticket(edit self, edit faults: Faults) -> Bool {
  if faults.should_fail("issue ticket") { return false }
  @tickets += 1
  true
}

fn Services.refund(edit self, edit faults: Faults) -> Bool {
  if faults.should_fail("refund") { return false }
  @payments -= 1
  true
}

// The code under test. Its first version gives up when a refund fails.
type Version = first | fixed

fn book(edit services: Services, edit faults: Faults, version: Version) {
  if not services.hold_seat(edit faults) { return }
  is_paid = services.charge(edit faults) or services.charge(edit faults)
  if is_paid and services.issue_ticket(edit faults) { return }

  services.seats_held -= 1
  if is_paid and not services.refund(edit faults) and version == :fixed {
    services.refunds_queued += 1
  }
}

// The test, with a verdict of its own type.
type Verdict = fair | money_lost | seat_lost

fn try_booking(edit faults: Faults, version: Version) -> Verdict {
  var services = Services {}
  book(edit services, edit faults, version)
  if services.payments != services.tickets + services.refunds_queued { return :money_lost }
  if services.seats_held != services.tickets { :seat_lost } else { :fair }
}

fn is_unfair(verdict: Verdict) -> Bool { verdict != :fair }

fn compare_versions() {
  report = explore(3, (edit faults) => try_booking(edit faults, :first), is_unfair)
  Console.print("First version: {report}")

  if report.failures.first() is some(failure) {
    verdict = replay(failure.schedule, (edit faults) => try_booking(edit faults, :first))
    Console.print("Replay of the simplest failure: {verdict}")
  }

  hurried = explore(3, (edit faults) => try_booking(edit faults, :first), is_unfair, max_runs: 5)
  Console.print("With a budget: {hurried}")

  fixed = explore(3, (edit faults) => try_booking(edit faults, :fixed), is_unfair)
  Console.print("Fixed version: {fixed}")
}

fn main() -> u8 {
  // If nondeterminism left main it would be logged, and a long schedule would lose its end.
  compare_versions() catch problem {
    Console.print("{problem}")
    return 1
  }

  0
}
