#!/bin/sh
# Releases the demo as a program of its own, which adds this package as a user would.
#
# A user's release proves some of the package's claims again, by stricter rules than ours: those
# that their own claims rest on, and each `proved require` of a `pub` function. So a claim can pass
# `stet prove` here, and still stop them from shipping.
set -eu

package=$PWD
scratch=$(mktemp -d)
trap 'rm -rf "$scratch"' EXIT

cd "$scratch"
stet new user tool empty
cd user
stet add "$package" local/wronglayout
sed 's|^import wronglayout|import local/wronglayout|' "$package/demo/main.stet" > src/main.stet
cp "$package/demo/english.txt" "$package/demo/hebrew.txt" src/
cat >> src/main.stet <<'END'

pub fn flag_all(edit detector: Detector, text: Str) -> List<Suggestion> {
  claim every suggestion in result { detector.may_suggest(suggestion) }

  detector.resume(text)
  _ = detector.press(' ')
  detector.check(text)
}

pub fn offer_runs(edit detector: Detector, text: Str) -> List<wronglayout.Run> {
  claim every run in result { detector.may_offer(run, text) }

  detector.learn_sent(text)
  if detector.run_at_cursor(text) is some(run) { [run] } else { detector.find_runs(text) }
}
END

stet release
out/main akuo | grep -x 'converted  שלום'
