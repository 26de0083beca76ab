import bytes { Bytes }
import server/saved_state { fake_tx, run_rules }
import ./protocol
import ./fixtures { progress_after, short_recipe, tempered }

test "a batch keeps the recipe that it started with, whatever happens to the file" {
  var state = State {}
  expect state.open("b", "short", Map.of_pairs([("short", short_recipe())])).latest is none

  hotter = Recipe { ..short_recipe(), melt: recipe.Target { low: 55, high: 58, hold_seconds: 1 } }
  expect state.open("b", "short", Map.of_pairs([("short", hotter)])).latest is none
  expect state.open("b", "short", Map()).latest is none

  id = state.id_of("b") else panic("the batch is open")
  reading = Reading { at: 0, celsius: 46, known: none }
  expect state.record_with_unsaved(id, reading, Pending.new()).action == :hold
}

fn batch_after(readings: Str) -> Batch {
  Batch {
    recipe_name: "short",
    recipe: short_recipe(),
    progress: progress_after(readings),
    serial: 1,
  }
}

// Returns the rule that refuses to replace `was` with `now`, if one does.
fn broken_rule(was: Batch?, now: Batch) -> Text? {
  var before = State {}
  if was is some(batch) { before.batches.put("b", batch) }
  var after = copy before
  after.last_serial = 1
  after.batches.put("b", now)

  var tx = fake_tx("", Moment.epoch())
  run_rules(before, after, edit tx)
  failure = try tx.broken_rule
  "{failure.text()}"
}

test "the store refuses a new batch that has a head start" {
  expect broken_rule(none, batch_after("")) is none
  expect broken_rule(none, batch_after(tempered)) == "a new batch starts from the beginning"
  expect broken_rule(none, batch_after("0:46")) == "a new batch starts from the beginning"
}

test "the store refuses to change a batch's recipe" {
  batch = batch_after(tempered)
  lenient = Batch { ..batch, recipe: Recipe { ..short_recipe(), limit: 40 } }
  expect broken_rule(batch, lenient) == "a batch keeps its recipe"
  expect broken_rule(batch, Batch { ..batch, recipe_name: "milk" }) == "a batch keeps its recipe"

  aimed = Recipe { ..short_recipe(), cool: recipe.Target { ..short_recipe().cool, aim: 27.5 } }
  expect broken_rule(batch, Batch { ..batch, recipe: aimed }) == "a batch keeps its recipe"
}

test "the store refuses to change a batch's serial number, or to use one twice" {
  rule = "a batch has its own serial number"
  batch = batch_after("")
  expect broken_rule(batch, Batch { ..batch, serial: 2 }) == rule
  expect broken_rule(none, Batch { ..batch, serial: each(0, 2) }) == rule
}

test "the store refuses to put a batch that overshot back in temper, or to forget that it did" {
  overshot = batch_after("{tempered} 90:34")
  expect broken_rule(batch_after(tempered), overshot) is none
  expect broken_rule(overshot, batch_after(tempered)) == "a loss isn't cleared"
  expect broken_rule(overshot, batch_after("")) == "a loss isn't cleared"

  // The second run's last reading may do it, but the same state without a new reading may not.
  nearly = "{tempered} 90:34 100:46 110:46 120:46 130:46 140:27 150:27 160:27 170:31"
  never_lost = "{tempered} 90:31 100:31 110:31 120:31 130:31 140:31 150:31 160:31 170:31"
  expect broken_rule(batch_after(nearly), batch_after("{nearly} 180:31")) is none
  expect broken_rule(batch_after(nearly), batch_after(never_lost)) == "a loss isn't cleared"
}

// What was saved before segments had aims.
data EarlierTarget { low: recipe.Celsius, high: recipe.Celsius, hold_seconds: Seconds }

// What was saved before recipes had a working life.
data EarlierRecipe {
  melt: EarlierTarget,
  cool: EarlierTarget,
  rewarm: EarlierTarget,
  limit: recipe.Celsius,
  max_gap_seconds: Seconds,
}

data EarlierProgress { segment: Segment, temper: Temper, latest: Seconds?, held_since: Seconds? }
EarlierRecipe is Bytes
EarlierProgress is Bytes

// Saves the short recipe as it would have been then, and reads it back.
fn earlier_recipe() -> Recipe {
  saved = bytes.encode(EarlierRecipe {
    melt: EarlierTarget { low: 45, high: 50, hold_seconds: 30 },
    cool: EarlierTarget { low: 27, high: 28, hold_seconds: 20 },
    rewarm: EarlierTarget { low: 31, high: 32, hold_seconds: 10 },
    limit: 33,
    max_gap_seconds: 15,
  })

  bytes.try_decode<Recipe>(saved) else panic("the recipe can't be read")
}

test "a recipe that was saved before there were aims has none" {
  expect earlier_recipe() == short_recipe()
  expect earlier_recipe().target(each(Segment.all)).aim is none
}

data ProgressWithCelsius {
  segment: Segment,
  temper: Temper,
  latest: Seconds?,
  held_since: Seconds?,
  celsius: recipe.Celsius?,
}

ProgressWithCelsius is Bytes

test "a batch that was saved with a broken probe's reading still opens" {
  saved = bytes.encode(ProgressWithCelsius {
    segment: :cool,
    temper: :not_yet,
    latest: 40,
    held_since: none,
    celsius: -127,
  })

  expect bytes.try_decode<Progress>(saved)?.celsius == -127
}

test "a batch from before working lives has no limits, and its temperature and loss aren't known" {
  (earlier, before, after) = each(
    (
      EarlierProgress { segment: :rewarm, temper: :in_temper, latest: 80, held_since: 70 },
      "OK short rewarm in-temper at=80 celsius=- hold=0 work=- cold=- lost=-",
      "OK short rewarm in-temper at=90 celsius=18 hold=0 work=- cold=- lost=-",
    ),
    (
      EarlierProgress { segment: :melt, temper: :lost_gap, latest: 80, held_since: 70 },
      "OK short melt lost-gap at=80 celsius=- hold=20 work=- cold=- lost=-",
      "OK short melt lost-gap at=90 celsius=18 hold=30 work=- cold=- lost=-",
    ),
  )
  var state = State {}
  state.batches.put("b", Batch {
    recipe_name: "short",
    recipe: earlier_recipe(),
    progress: bytes.try_decode<Progress>(bytes.encode(earlier))
      else panic("the progress can't be read"),
  })

  id = BatchId { name: "b", serial: 0 }
  expect protocol.status_reply(state.status(id, Pending.new())) == before
  _ = state.record_with_unsaved(id, Reading { at: 90, celsius: 18, known: 80 }, Pending.new())
  expect protocol.status_reply(state.status(id, Pending.new())) == after
}
