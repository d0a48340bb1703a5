#!/bin/sh
# A test can't see the values in a panic's message, so this checks that a user is shown the mark.
set -eu
mkdir -p tmp
trap 'rm -f tmp/lent_out.stet' EXIT
cat > tmp/lent_out.stet <<'END'
import fault_explorer { Faults, explore }

fn commit_while_lent(edit faults: Faults) -> Bool {
  var lent = faults.lend()
  is_lost = not lent.should_fail("write") and faults.should_fail("commit")
  faults.take_back(edit lent)
  is_lost
}

fn main() { Console.print("{explore(1, commit_while_lent, is_lost => is_lost)}") }
END

if output=$(stet run tmp/lent_out.stet 2>&1); then
  echo "the search didn't panic: $output"
  exit 1
fi

case $output in
  *'mark = "commit"'*'lent out'*) ;;
  *) echo "the panic doesn't name the mark: $output"; exit 1 ;;
esac
