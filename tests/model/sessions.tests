// Runs a Tracker beside a plain model of the spec, through generated sessions. world.tests takes
// the steps of steps.tests in both, with the server of server.tests, and checks.tests compares
// them.
import dirty_fields { Part, Snapshot, Timing }
import random
import ../setups/helpers { title }
import ../setups/party { ann_name, party_parts }
import ./layouts { Layout, random_names, random_parts }
import ./records { random_contents }
import ./steps { Company, Step, random_deleting_step, random_session, random_step }
import ./world { World, run }

// These are short, so that a few steps can reach each of them.
type Wait = Duration where 0s <= it <= 20s
type Waits { quiet: Wait, max_wait: Wait, first_retry: Wait, max_retry: Wait }

fn party_world(timing: Timing = Timing {}) -> World {
  saved = Snapshot<Text> { fields: [(title, "Picnic"), (ann_name, "Ann")] }
  World.new(party_parts(), Layout.new(party_parts(), ["ann", "bo"]), saved, timing)
}

fn random_world(edit rng: random.Rng) -> World {
  parts = random_parts(edit rng, 1 + rng.below(7))
  layout = Layout.new(parts, random_names(edit rng, 2))
  World.new(parts, layout, random_contents(layout, [], u8(rng.below(256))), Timing {})
}

test "a Tracker agrees with the model" (steps: List<Step>) { run(party_world(), steps) }

test "a Tracker keeps to its caller's own timing" (steps: List<Step>, waits: Waits) {
  Waits { quiet, max_wait, first_retry, max_retry } = waits
  run(party_world(Timing { quiet, max_wait, first_retry, max_retry }), steps)
}

test "a Tracker of any shape agrees with the model" (seed: u64, steps: List<Step>) {
  var rng = random.new(seed)
  run(random_world(edit rng), steps)
}

// Generated lists are seldom long enough for several failed saves of nested children.
test "a Tracker agrees with the model through long sessions" {
  company = each(Company.all)
  var rng = random.new(each(0..company.party_seeds))
  hasty = Timing { quiet: 400ms, max_wait: 600ms, first_retry: 300ms, max_retry: 1s }
  run(party_world(each(Timing {}, hasty)), random_session(edit rng, company, 500))
}

test "Trackers of many shapes agree with the model through long sessions" {
  company = each(Company.all)
  var rng = random.new(each(0..company.shape_seeds))
  world = random_world(edit rng)
  run(world, random_session(edit rng, company, 150))
}

test "a Tracker agrees with the model while others delete and restore nested children" {
  var rng = random.new(each(0..30))
  var parts: List<Part<Text>> = [:field("name", "?")]
  for _ in 0..3 { parts = [:field("name", "?"), :children("inner", parts)] }
  world = World.new(parts, Layout.new(parts, ["only"]), Snapshot {}, Timing {})
  run(world, List.filled_by(400, _ => random_deleting_step(edit rng)))
}

test "nothing is ever held if nobody else writes, and the answers account for all that's stored" {
  var rng = random.new(each(0..30))
  var world = if each(true, false) { party_world() } else { random_world(edit rng) }
  for _ in 0..300 {
    var step = if rng.below(6) == 0 { Step.refresh } else { random_step(edit rng) }
    if step is :finish(_) | :finish_at_any_level(_) {
      step = :finish_field_by_field(u8(rng.below(256)))
    }

    world.step(step)
    expect world.form.held_paths().is_empty()
  }
}
