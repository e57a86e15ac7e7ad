// What can happen in a session, and the mixes of it that make up long ones.
import dirty_fields { Outcome }
import random
import ./records { pick }
import ./server { Fate }

// A step's numbers choose among the paths and values that there are, or seed a further choice.
pub type Step =
  | set(u8, u8)
  | add(u8, u8?)  // The second number chooses the child's contents.
  | remove(u8)
  | revert(u8)
  | wait(u8)
  | begin
  | finish([Fate; 3])
  | finish_at_any_level(u8)
  | finish_tidied(u8)
  | finish_field_by_field(u8)
  | finish_another(u8, Outcome)
  | write_elsewhere(u8, u8)
  | write_near_mine(u8, u8)       // Writes to any path seldom give a conflict.
  | swap_child_elsewhere(u8, u8)  // Someone else removes a child, or puts one that's missing.
  | begin_refresh
  | finish_refresh(u8)
  | refresh
  | keep_mine(u8)

// Who else takes part in a long session, and how many seeds it's run with on the party and on
// records of other shapes.
pub table Company | party_seeds: Int | shape_seeds: Int {
  nobody          | 10               | 60
  other_writers   | 20               | 60
  tidying_server  | 10               | 40
}

pub fn random_session(edit rng: random.Rng, company: Company, length: Size) -> List<Step> {
  List.filled_by(length, _ => match company {
    :nobody => random_step(edit rng)
    :other_writers => random_shared_step(edit rng)
    :tidying_server => random_tidying_step(edit rng)
  })
}

pub fn random_step(edit rng: random.Rng) -> Step {
  which = u8(rng.below(256))
  match rng.below(11) {
    0 | 1 => :set(which, u8(rng.below(256)))
    2 => :add(which, if rng.below(2) == 0 { none } else { u8(rng.below(256)) })
    3 => :remove(which)
    4 => :revert(which)
    5 => :wait(which % 20)
    6 => :begin
    7 => :finish_another(which, pick(Outcome.all, u8(rng.below(256))))
    8 => :finish_at_any_level(which)
    else => :finish([pick(Fate.all, which), pick(Fate.all, which / 6), pick(Fate.all, which / 36)])
  }
}

fn random_shared_step(edit rng: random.Rng) -> Step {
  which = u8(rng.below(256))
  match rng.below(32) {
    0 | 1 => :write_elsewhere(which, u8(rng.below(256)))
    2..=5 => :write_near_mine(which, u8(rng.below(256)))
    6 => :begin_refresh
    7 => :finish_refresh(which)
    8..=10 => :refresh
    11 => :keep_mine(which)
    else => random_step(edit rng)
  }
}

fn random_tidying_step(edit rng: random.Rng) -> Step {
  match rng.below(8) {
    0 => :begin
    1 => :finish_tidied(u8(rng.below(256)))
    else => random_shared_step(edit rng)
  }
}

pub fn random_deleting_step(edit rng: random.Rng) -> Step {
  which = u8(rng.below(256))
  match rng.below(6) {
    0 => :swap_child_elsewhere(which, u8(rng.below(256)))
    1 => :refresh
    2 => :set(which, u8(rng.below(256)))
    3 => :revert(which)
    else => random_shared_step(edit rng)
  }
}
