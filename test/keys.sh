#!/bin/sh
# A user's release checks the package's generic code again for their own key type, and can reject
# what the package's own proofs accept. So this releases a program that uses all of that code, with
# each kind of key.
set -eu

package=$PWD
work=$(mktemp -d)
trap 'rm -rf "$work"' EXIT

cd "$work"
stet new app tool empty
cd app
stet add "$package" ops/autoscale

cat > src/main.stet <<'END'
must only panic explicitly

import json
import ops/autoscale { Measurement, Metric, Policy, Settings, State }

type Signal = cpu | queue(Int)
data Probe { host: Text, port: u16 }

fn recommend<K: Owned + Equal + Copy>(key: K) -> Int {
  settings = Settings<K> { min: 1, max: 50, metrics: [Metric { key, target: :average(60) }] }
  policy = Policy.new(settings)
  if policy != Policy.new(settings) { panic("the same settings make the same policy") }

  state = json.decode<State>(json.encode(State.new()))
  now = Clock.now()
  policy.decide(state, [Measurement<K> { key, value: 90, at: now }], 10, now).capacity
}

fn main() {
  answers = [
    recommend<Int>(1),
    recommend<Text>("cpu"),
    recommend(Signal.queue(2)),
    recommend(Probe { host: "a", port: 80 }),
  ]

  Console.print("{answers}")
}
END

# A function that's added to the package has to be called above too.
for name in $(sed -n 's/^pub fn \([A-Za-z_.]*\).*/\1/p' "$package/autoscale.stet"); do
  grep -qF "${name#Policy}(" src/main.stet || { echo "nothing here calls $name"; exit 1; }
done

stet release
test "$(out/main)" = "[15, 15, 15, 15]"
