// Takes each step in a Tracker, the model and the server.
import dirty_fields { Change, FieldPath, Outcome, Part, Refresh, Save, Snapshot, Timing, Tracker }
import random
import ./answers { Answer, touches }
import ./checks { check_reads, check_save }
import ./layouts { Layout }
import ./model { Model }
import ./records {
  Record, applied, loaded, missing_around, pick, random_contents, snapshot_of, values,
}
import ./server { Server }
import ./steps { Step }

pub data World { form: Tracker<Text>, model: Model, server: Server, readings: List<Reading> = [] }

// What the server had when a refresh began.
type Reading { token: Refresh, record: Record, is_stale: Bool = false }

pub fn World.new(
  parts: [Part<Text>],
  layout: Layout,
  saved: Snapshot<Text>,
  timing: Timing,
) -> World {
  record = loaded(layout, saved)
  World {
    form: Tracker<Text>.new(parts, saved, timing),
    model: Model { layout, timing, shown: record, confirmed: record },
    server: Server { layout, record },
  }
}

// Takes these steps, and checks everything after each.
pub fn run(take world: World, steps: [Step]) {
  world.check()
  for step in steps {
    world.step(step)
    world.check()
  }

  // Once the user settles the conflicts and the server works, one more autosave stores everything.
  world.step(:finish([:stored; 3]))
  if world.server.is_behind { world.step(:refresh) }
  for index, path in world.model.held() {
    which = u8(world.model.layout.parts().find(path) else panic("it's described"))
    world.step(if index % 2 == 0 { :keep_mine(which) } else { :revert(which) })
  }

  if world.form.autosave(world.model.now() + 1m) is some(save) { world.send(save) }
  world.step(:finish([:stored; 3]))
  expect world.form.is_all_saved() and world.server.record == world.model.shown
}

fn World.check(self) {
  check_reads(@form, @model)
  if @form.is_all_saved() and not @server.is_behind { expect @server.record == @model.shown }
}

pub fn World.step(edit self, step: Step) {
  @model.elapsed += 70ms  // No two calls have the same time.
  layout = @model.layout
  match step {
    :set(_, _) if layout.defaults.is_empty() => {}
    :add(_, _) | :remove(_) | :swap_child_elsewhere(_, _) if layout.children.is_empty() => {}
    :set(which, value) => @set(pick(layout.fields(), which), pick(values, value))
    :add(which, seed) => @add(pick(layout.children, which), seed)
    :remove(which) => @remove(pick(layout.children, which))
    :revert(which) => @revert(pick(layout.parts(), which))
    :wait(tenths) => @wait(Int(tenths) * 100ms)
    :begin => @begin_save()
    :finish(fates) => if @model.save is some(save) {
      @finish_save(save, @server.answer(save, fates))
    }
    :finish_at_any_level(seed) => @finish_at_any_level(seed)
    :finish_tidied(seed) => @finish_tidied(seed)
    :finish_field_by_field(seed) => if @model.save is some(save) {
      @finish_save(save, @server.answer_field_by_field(save, seed))
    }
    :finish_another(seed, outcome) => @finish_another(seed, outcome)
    :write_elsewhere(which, seed) => @server.write_elsewhere([[]], which, seed)
    :write_near_mine(which, seed) => @server.write_elsewhere(@model.changes(), which, seed)
    :swap_child_elsewhere(which, seed) => @server.write_at(pick(layout.children, which), seed)
    :begin_refresh => @begin_refresh()
    :finish_refresh(which) => @finish_refresh(pick([0, 0, 0, 1, 2], which))
    :refresh => {
      @begin_refresh()
      @finish_refresh(0)
    }
    :keep_mine(which) => @keep_mine(pick(layout.parts(), which))
  }

  @model.end_step()
}

// Editing

fn World.set(edit self, field: FieldPath, value: Text) {
  if @model.shown.has(field) {
    @form.set(field, value, @model.now())
    @model.change(field, :set(value))
  } else {
    expect @form.set(field, value, @model.now()) fails :no_such_child(_)
  }
}

fn World.add(edit self, child: FieldPath, seed: u8?) {
  if @model.shown.has(child) {
    expect @form.add(child, @model.now()) fails :child_exists(_)
  } else if missing_around(@model.layout, @model.shown, child).is_empty() {
    contents = seed.map(number => random_contents(@model.layout, child, number)) else Snapshot {}
    @form.add(child, @model.now(), contents)
    @model.change(child, :put(contents))
  } else {
    expect @form.add(child, @model.now()) fails :no_such_child(_)
  }
}

fn World.remove(edit self, child: FieldPath) {
  if @model.shown.has(child) {
    @form.remove(child, @model.now())
    @model.change(child, :remove)
  } else {
    expect @form.remove(child, @model.now()) fails :no_such_child(_)
  }
}

fn World.revert(edit self, path: FieldPath) {
  @form.revert(path, @model.now())
  @model.revert(path)
}

// Saving

fn World.wait(edit self, time: Duration) {
  @model.elapsed += time
  begun = @form.autosave(@model.now())
  expect (begun is not none) == (@model.due_at() is some(due) and due <= @model.now())
  if begun is some(save) { @send(save) }
}

fn World.begin_save(edit self) {
  if @model.save is not none {
    expect @form.begin_save() fails :already_saving
  } else if @form.begin_save() is some(save) {
    @send(save)
  }
}

// A save has to bring the server up to date too, whatever became of the lost ones.
fn World.send(edit self, save: Save<Text>) {
  check_save(save, @model)
  expect @server.is_behind
    or applied(@server.record, save.changes) == @model.brought_up_to_date(@server.record)
  @model.begin_save(save)
  @make_readings_stale()
}

fn World.finish_save(edit self, save: Save<Text>, answer: Answer) {
  @form.finish_save(save, answer.outcome, @model.now(), answer.except, answer.tidied)
  @model.finish_save(answer)
}

// First tries the answer with an outcome for each part that doesn't touch the save.
fn World.finish_at_any_level(edit self, seed: u8) {
  save = @model.save else return
  answer = @server.answer_at_any_level(save, seed)
  for index, stray in @model.layout.parts().filter(part => not touches(save, part)) {
    except = answer.except + [(stray, Outcome.all[(seed + index) % 3])]
    @expect_not_in_save(save, Answer { ..answer, except }, stray)
  }

  @finish_save(save, answer)
}

// First tries the answer with a value for each part that isn't a field.
fn World.finish_tidied(edit self, seed: u8) {
  save = @model.save else return
  answer = @server.answer_tidied(save, seed)
  for stray in @model.layout.parts().filter(part => not @model.layout.defaults.has(part)) {
    tidied = answer.tidied + [(stray, pick(values, seed))]
    @expect_not_in_save(save, Answer { ..answer, tidied }, stray)
  }

  @finish_save(save, answer)
}

fn World.expect_not_in_save(edit self, save: Save<Text>, answer: Answer, stray: FieldPath) {
  Answer { outcome, except, tidied } = answer
  expect @form.finish_save(save, outcome, @model.now(), except, tidied) fails :not_in_save(path)
    and path == stray
}

fn World.finish_another(edit self, seed: u8, outcome: Outcome) {
  save = @model.save else return
  other = altered(save, seed)
  expect @form.finish_save(other, outcome, @model.now()) fails :not_in_flight(id) and id == other.id
}

// Returns a save that differs from this one in just one way.
fn altered(take save: Save<Text>, seed: u8) -> Save<Text> {
  var rng = random.new(seed)
  which = rng.below(save.changes.size)
  match rng.below(5) {
    0 => save.id += 1
    1 => _ = save.changes.remove(which)
    2 => save.changes.push(Change { path: ["other"], action: :remove })
    3 => save.changes[which].path.push("other")
    else => save.changes[which].action = match save.changes[which].action {
      :set(value) => :set(value + "!")
      :put(contents) => :put(Snapshot { ..contents, fields: contents.fields + [(["other"], "")] })
      :remove => :put(Snapshot {})
    }
  }

  save
}

// Refreshing

fn World.begin_refresh(edit self) {
  if @model.save is not none {
    expect @form.begin_refresh() fails :already_saving
    return
  }

  @make_readings_stale()
  @readings.push(Reading { token: @form.begin_refresh(), record: @server.read_record() })
}

// Finishes the latest refresh, or the one that began `age` before it.
fn World.finish_refresh(edit self, age: Int) {
  reading = @readings.get(@readings.size - 1 - age) else return
  contents = snapshot_of(reading.record)
  if reading.is_stale {
    expect @form.finish_refresh(reading.token, contents, @model.now()) fails :stale_refresh
    return
  }

  @form.finish_refresh(reading.token, contents, @model.now())
  @model.take_in(reading.record)
  @server.is_behind = @server.record != reading.record
  @make_readings_stale()
}

fn World.make_readings_stale(edit self) {
  for edit reading in @readings { reading.is_stale = true }
}

fn World.keep_mine(edit self, path: FieldPath) {
  @form.keep_mine(path, @model.now())
  @model.keep_mine(path)
}
