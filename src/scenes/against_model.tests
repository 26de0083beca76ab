// Compares the server with the plain version in src/model.tests, on drawn requests and faults.
import server/scenarios { close, power_loss, set_disk_fault, start, wait, write_bytes }
import ../fixtures { short_json, with_aim }
import ../model
import ./drawn { BatchName, Heat, Machine, ShortPause }
import ./recipes { TestRecipe }
import ./steps { status_of, with_recipes, with_server }

with scenarios

type RecipeName = short | twin

table Pause | seconds: Int {
  usual     | 10
  longest   | 15
  too_long  | 16
  rest      | 600
  long_rest | 601
  same_time | 0
  back      | -15
  far_back  | -16
}

// What a pause is measured from: the batch's latest time, or the highest that the connection knows.
type Since = latest | known

type Step =
  | batch(Machine, BatchName, RecipeName)
  | read(Machine, Pause, Since, Heat)
  | read_unsaved(Machine, Pause, Since, Heat)
  | read_unplugged(Machine, Pause)
  | hold_band(Machine)
  | end(Machine)
  | status(Machine, BatchName)
  | list(Machine, BatchName?)
  | reconnect(Machine)
  | cut_power

type Steps = List<Step> where it.size <= 24

// The model knows one recipe, so the server has it under both names.
fn with_model_recipe(recipe_json: Str, scenario: fn()) {
  with_recipes([("short", recipe_json), ("twin", recipe_json)], scenario)
}

// Sends a request to the real server, which has to give the reply that the model gave.
fn compare(edit plain: model.Server, machine: Machine, request: Str, expected: Str) {
  reply = write_bytes(machine.name, "{request}\n", 10s)
  expect reply.bytes().utf8_lossy() == "{expected}\n"
  expect reply.is_closed() == expected.starts_with("ERR")
  if reply.is_closed() { plain.hang_up(machine.name) }
}

fn compare_batch(edit plain: model.Server, machine: Machine, name: Str, recipe: Str) {
  expected = plain.batch(machine.name, name, recipe)
  compare(edit plain, machine, "BATCH {name} {recipe}", expected)
}

fn compare_reading(
  edit plain: model.Server,
  machine: Machine,
  pause: Pause,
  celsius: Int,
  since: Since = :latest,
  is_disk_full: Bool = false,
) {
  previous = match since {
    :latest => plain.batch_of(machine.name)?.latest()
    :known => plain.known_to(machine.name)
  }

  at = max((previous else 0) + pause.seconds, 0)
  expected = plain.read(machine.name, model.Reading { at, celsius }, is_disk_full)
  compare(edit plain, machine, "READ {at} {celsius}", expected)
}

fn hold_band(edit plain: model.Server, machine: Machine) {
  for _ in 0..3 {
    batch = plain.batch_of(machine.name) else return
    compare_reading(edit plain, machine, :longest, batch.band_low())
  }
}

// A machine goes back to batch b whenever it has none, so that most readings reach a batch.
fn take_step(edit plain: model.Server, step: Step) {
  // The disk stays full for as long as an overshoot waits, since the model can't tell just when
  // that would be saved. It's given its 5 seconds before anything that needs the disk.
  needs_disk = step is :batch(_, _, _) | :read(_, _, _, _) | :hold_band(_) | :end(_)
  if plain.has_waiting_overshoot() and (needs_disk or not plain.batches.has("b")) {
    set_disk_fault(:ok)
    wait(5s)
    plain.save_overshoots()
  }

  for machine in Machine.all {
    if not plain.named.has(machine.name) { compare_batch(edit plain, machine, "b", "short") }
  }

  match step {
    :batch(machine, name, recipe) => compare_batch(edit plain, machine, name.name, recipe.name)
    :read(machine, pause, since, heat) =>
      compare_reading(edit plain, machine, pause, heat.celsius, since)
    :read_unsaved(machine, pause, since, heat) => {
      set_disk_fault(:full, optional: true)
      compare_reading(edit plain, machine, pause, heat.celsius, since, is_disk_full: true)
      if not plain.has_waiting_overshoot() { set_disk_fault(:ok) }
    }
    :read_unplugged(machine, pause) => compare_reading(edit plain, machine, pause, -127)
    :hold_band(machine) => hold_band(edit plain, machine)
    :end(machine) => {
      expected = plain.end(machine.name)
      compare(edit plain, machine, "END", expected)
    }
    :status(machine, name) => {
      expected = plain.status(name.name)
      compare(edit plain, machine, "STATUS {name.name}", expected)
    }
    :list(machine, name) => {
      after = name?.name else ""
      expected = plain.list(after)
      compare(edit plain, machine, "LIST {after}", expected)
    }
    :reconnect(machine) => {
      close(machine.name)
      plain.hang_up(machine.name)
    }
    :cut_power => {
      power_loss()
      set_disk_fault(:ok)
      start([])
      for machine in Machine.all { close(machine.name) }
      plain.restart()
    }
  }
}

type SegmentCount = Int where 0 <= it <= 3

fn compare_steps(take plain: model.Server, segments_run: SegmentCount, steps: [Step]) {
  for _ in 0..segments_run { take_step(edit plain, :hold_band(:first)) }
  for step in steps { take_step(edit plain, step) }

  // This shows whatever the last steps did to the batches.
  for name in BatchName.all { take_step(edit plain, :status(:first, name)) }
  for machine in Machine.all {
    take_step(edit plain, :read(machine, :usual, :latest, :working))
  }
}

test "the server agrees with a plain model" (segments_run: SegmentCount, steps: Steps) {
  with_model_recipe(short_json, () => compare_steps(model.Server {}, segments_run, steps))
}

const short_life = model.Life { working: 45, floor: 29, cold: 10 }
const short_life_json = TestRecipe.short_life.json()

test "the server agrees with the model about a short working life" (steps: Steps) {
  with_model_recipe(
    short_life_json,
    () => compare_steps(model.Server { life: short_life }, 3, steps),
  )
}

// These are in tenths of a degree, and cover each band.
type MeltAim = Int where 450 <= it <= 500
type CoolAim = Int where 270 <= it <= 280
type RewarmAim = Int where 310 <= it <= 320
data Aims { melt: MeltAim?, cool: CoolAim?, rewarm: RewarmAim? }

// The model uses an aim for nothing but the action, so the rest of each reply mustn't depend on it.
test "the server agrees with the model about any aims" (
  aims: Aims,
  segments_run: SegmentCount,
  steps: Steps,
) {
  var plain = model.Server { life: short_life }, recipe_json = short_life_json
  by_segment: List<(Text, Int?)> = [
    ("melt", aims.melt),
    ("cool", aims.cool),
    ("rewarm", aims.rewarm),
  ]
  for (segment, aim) in by_segment {
    tenths = aim else continue
    plain.aims[segment] = tenths
    recipe_json = with_aim(recipe_json, segment, "{tenths / 10}.{tenths % 10}")
  }

  with_model_recipe(recipe_json, () => compare_steps(plain, segments_run, steps))
}

type Copies = Int where 18 <= it <= 22
type FewSteps = List<Step> where it.size <= 2
type FewBools = List<Bool> where it.size <= 3

// One connection sends the same time again and again, with other steps before, among and after.
test "the server agrees with the model about a clock that stops" (
  segments_run: SegmentCount,
  before: FewSteps,
  copies: Copies,
  heat: Heat,
  among: FewSteps,
  are_saved: FewBools,
  after: FewSteps,
) {
  repeated: Step = :read(:first, :same_time, :known, heat)
  unsaved: Step = :read_unsaved(:first, :same_time, :known, heat)
  ending = are_saved.map(is_saved => if is_saved { repeated } else { unsaved })
  steps = before + List.filled(copies, repeated) + among + ending + after
  with_model_recipe(short_json, () => compare_steps(model.Server {}, segments_run, steps))
}

// None of these is an overshoot, and few leave a gap, so a batch usually lasts until it's worn out.
data Wear { seconds: ShortPause, celsius: WearCelsius, is_saved: Bool }
type WearCelsius = Int where 27 <= it <= 33
type Wears = List<Wear> where 4 <= it.size <= 14

test "STATUS agrees with the model as a batch wears out, and no loss by cold or age is undone" (
  wears: Wears,
) {
  with_model_recipe(short_life_json, () => {
    var plain = model.Server { life: short_life }
    for _ in 0..3 { take_step(edit plain, :hold_band(:first)) }

    var at = plain.batch_of("first")?.latest() else panic("the batch has had readings")
    var is_worn_out = false
    for wear in wears {
      at += wear.seconds
      set_disk_fault(if wear.is_saved { :ok } else { :full }, optional: true)
      expected = plain.read("first", model.Reading { at, celsius: wear.celsius }, not wear.is_saved)
      compare(edit plain, :first, "READ {at} {wear.celsius}", expected)
      set_disk_fault(:ok)
      if not wear.is_saved { compare_batch(edit plain, :first, "b", "short") }

      status = status_of("b")
      expect status == plain.status("b")
      expect not (is_worn_out and status.contains("in-temper"))
      if status.contains("lost-cold") or status.contains("lost-age") { is_worn_out = true }
    }
  })
}

// Readings that are sent together, and how long the machine waits before it goes on.
data Burst { heats: Heats, pause_ms: PauseMs }
type Heats = List<Heat> where 1 <= it.size <= 3
type PauseMs = Int where 0 <= it <= 3000
type Bursts = List<Burst> where it.size <= 6

test "every reading that was sent counts, whenever the machine hangs up" (bursts: Bursts) {
  with_server(() => {
    var plain = model.Server {}
    for _ in 0..3 { take_step(edit plain, :hold_band(:first)) }

    set_disk_fault(:slow(1s), optional: true)
    var at = plain.batch_of("first")?.latest() else panic("the batch has had readings")
    for burst in bursts {
      var lines = ""
      for heat in burst.heats {
        at += 10
        _ = plain.read("first", model.Reading { at, celsius: heat.celsius }, false)
        lines.add("READ {at} {heat.celsius}\n")
      }

      _ = write_bytes("first", lines, 10ms)
      wait(Duration.from_ms(burst.pause_ms))
    }

    close("first")
    wait(30s)
    set_disk_fault(:ok)
    compare_batch(edit plain, :second, "b", "short")
    compare_reading(edit plain, :second, :usual, Heat.working.celsius)
  })
}
