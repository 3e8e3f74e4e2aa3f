#!/bin/sh
# Adds the package to a new program, as a user would. The package's proofs are done again there,
# for the program's own item type, and have to show that it never panics.
set -e
package=$PWD
folder=$(mktemp -d)
trap 'rm -rf "$folder"' EXIT
cd "$folder"
stet new app tool empty > /dev/null
cd app
stet add "$package" local/batcher
cat > src/main.stet << 'END'
import local/batcher { Batcher, Item, Row, Settings, TimeTable }

data Request { prompt: Text, temperature: F64 }

fn main() {
  claim never panics

  times = TimeTable.new([32], [Row { size: 2, times: [4ms] }])
  settings = Settings { times, workers: 2, max_padding_percent: 20, margin: 1ms }
  var batches = Batcher<Request>.new(settings)
  now = Clock.monotonic()
  value = Request { prompt: "hello", temperature: 0.5 }
  _ = batches.decide(now, [Item { value, length: 5, deadline: now + 1s }])
  _ = batches.plan()
  _ = batches.decide_with_reports(now, [:ended(1), :busy(0, now + 9ms), :down(1), :up(1)])
  _ = batches.cancel(now, request => request.prompt == "hello")
}
END
stet prove --thorough
