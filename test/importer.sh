#!/bin/sh
# A program that imports the package proves its guards again, for its own type of key.
set -e
package=$(pwd)
folder=$(mktemp -d)
trap 'rm -rf "$folder"' EXIT

stet new "$folder/user" tool empty
cd "$folder/user"
stet add "$package" local/contention
rm -f src/main.tests
cat > src/main.stet <<'END'
import local/contention { Advisor, Report }

data Row { table_name: Text, id: Int }

Row is Ordered

fn main() {
  var advisor = Advisor<Row>.new()
  keys: List<Row> = [Row { table_name: "stock", id: 1 }]
  reserved = advisor.plan(keys, failures: 3)
  waited_for = reserved.map(key => (key, 400ms))
  advisor.record(Report { keys, reserved, duration: 10ms, waited_for })

  reads: List<Row> = [Row { table_name: "price", id: 1 }]
  held = advisor.plan_with_reads(keys, reads, failures: 3).map(step => step.key)
  advisor.record(Report { keys, reads, reserved: held, duration: 10ms })
  _ = advisor.stats_for(reads[0], :reading)
  _ = advisor.left_to_reserve(keys, reads, 3, held: advisor.plan_with_reads([], reads, 3))
  _ = advisor.should_start_again(keys, reads, 0, held: [], worked: 1ms)
}
END
stet prove
