#!/bin/sh
# A program that imports the package has to prove and run, whatever its values are. A `proved
# require` anywhere in the package would be left for that program to prove.
set -eu
package=$PWD
work=$(mktemp -d)
trap 'rm -rf "$work"' EXIT

stet new "$work/app" tool empty
cd "$work/app"
stet add "$package" forms/dirty_fields
cat > src/main.stet <<'END'
import forms/dirty_fields { Snapshot, Tracker }

fn main() {
  now = Clock.monotonic()
  var form = Tracker<F64>.new([:field("budget", 0.0), :children("items", [:field("price", 1.5)])])
  form.add(["items", "hat"], now)
  form.add(["items", "mug"], now)
  if form.autosave(now + 1s) is some(save) {
    form.set(["budget"], 20.0, now)
    form.remove(["items", "hat"], now)
    form.finish_save(save, :stored, now)
  }

  form.revert(["items"], now)
  Console.print("{form.keys(["items"])} {form.dirty_paths()} {form.snapshot().fields.size}")

  token = form.begin_refresh()
  form.finish_refresh(token, Snapshot { fields: [(["budget"], 30.0)] }, now)
  held = form.held_paths()
  form.keep_mine([], now)
  Console.print("{form.keys(["items"])} {held} {form.held_paths()}")

  kept = form.begin_save() else return
  form.finish_save(kept, :stored, now, tidied: [(["budget"], 25.0)])
  Console.print("{form.get(["budget"])} {form.is_all_saved()}")
}
END

stet prove
test "$(stet run src/main.stet)" = '["hat", "mug"] [["budget"]] 3
[] [["budget"]] []
25 true'
