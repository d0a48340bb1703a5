// README.md's booking, which loses money if the ticket and then the refund fail.
import fault_explorer { Faults }

pub type Outcome = booked | declined | refunded | money_lost

pub fn book(edit faults: Faults) -> Outcome {
  if faults.should_fail("charge") { return :declined }
  if not faults.should_fail("ticket") { return :booked }
  if faults.should_fail("refund") { :money_lost } else { :refunded }
}
