// A store with two bugs, and many ways to reach each.
import fault_explorer { Faults }

pub data Damage { phantoms: Int = 0, lost_writes: Int = 0 }

pub fn put_many(edit faults: Faults, puts: Size) -> Damage {
  var damage = Damage {}
  for _ in 0..puts {
    if faults.should_fail("append") {
      if faults.should_fail("truncate") { damage.phantoms += 1 }
    } else if faults.should_fail("sync") and not faults.should_fail("sync") {
      damage.lost_writes += 1
    }
  }

  damage
}

pub fn put_twice(edit faults: Faults) -> Damage { put_many(edit faults, 2) }

pub fn symptom_of(damage: Damage) -> Text? {
  if damage.phantoms > 0 { "phantom" } else if damage.lost_writes > 0 { "lost_write" } else { none }
}

// What gather prints for put_twice, with a limit of 3.
pub const store_report = """
  21 runs, 13 failed, 2 findings, complete
    lost_write: 7 runs, after !sync
      append > !sync > sync > append > sync > end
    phantom: 6 runs, after !append, !truncate
      !append > !truncate > append > sync > end
  """
