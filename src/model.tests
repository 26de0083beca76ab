// A plain version of the server, from README.md and NOTES.md, for the scenes to compare it with. It
// shares no code with the server, and knows only the short recipe, in whole seconds and degrees.

// Each segment's name, the ends of its band and its holding time.
const segments: List<(Text, Int, Int, Int)> = [
  ("melt", 45, 50, 30),
  ("cool", 27, 28, 20),
  ("rewarm", 31, 32, 10),
]

const limit = 33
const max_gap = 15

// The working life that's added to that recipe.
pub data Life { working: Int? = none, floor: Int? = none, cold: Int = 0 }

// The aims that are added to it, by each segment's name. They alone are in tenths of a degree.
pub type Aims = Map<Text, Int>

pub data Reading { at: Int, celsius: Int }

// `has_jumped_back` says whether it was too long before a time that its connection knew of, and
// `has_stopped` whether that connection had just sent the same time 20 times.
pub data Sent { reading: Reading, has_jumped_back: Bool, has_stopped: Bool }

pub data Batch {
  recipe: Text,
  life: Life,
  aims: Aims,
  segment: Int = 0,
  temper: Text = "not-yet",
  times: List<Int> = [],        // of all its readings
  stay: List<Int> = [],         // the times that count toward the running segment's hold
  working: List<Reading> = [],  // the reading that put it in temper, and the new ones since
  unsaved: List<Sent> = [],
  celsius: Int? = none,
  lost_at: Int? = none,
}

pub fn Batch.latest(self) -> Int? { @times.max() }

pub fn Batch.band_low(self) -> Int { segments[@segment].1 }

fn Batch.age(self) -> Int { (@working.last()?.at else 0) - (@working.first()?.at else 0) }

fn Batch.cold_time(self) -> Int {
  floor = @life.floor else return 0
  var total = 0
  for i in 1..@working.size {
    if @working[i].celsius < floor { total += @working[i].at - @working[i - 1].at }
  }

  total
}

fn Batch.read(edit self, sent: Sent) -> Text {
  reading = sent.reading
  is_late = @times.any(at => at >= reading.at)
  is_gap = sent.has_stopped
    or if is_late {
      sent.has_jumped_back
    } else {
      @latest() is some(at) and reading.at - at > max_gap
    }

  is_short_jump = not is_late and @times.any(at => reading.at - at <= 600)

  @times.push(reading.at)
  if not is_late { @celsius = reading.celsius }
  if @temper == "in-temper" and not is_late { @working.push(reading) }

  (name, low, high, hold) = segments[@segment]
  causes: List<(Text, Bool)> = [
    ("overshoot", name == "rewarm" and reading.celsius > limit),
    ("gap", is_gap and (name == "rewarm" or (name == "cool" and not is_short_jump))),
    ("cold", @cold_time() > @life.cold),
    ("age", @life.working is some(working) and @age() > working),
  ]

  if causes.first_where(cause => cause.1) is some((word, _)) {
    @temper = "lost-{word}"
    @lost_at = reading.at
    @working.clear()
    @segment = 0
    @stay.clear()
  } else {
    is_in_band = low <= reading.celsius <= high
    if is_gap or not is_in_band { @stay.clear() }
    if is_in_band and not is_late { @stay.push(reading.at) }
    if not @stay.is_empty() and @stay[@stay.size - 1] - @stay[0] >= hold {
      if name == "rewarm" { @temper = "in-temper" } else { @segment += 1 }
      if name == "rewarm" and @working.is_empty() { @working.push(reading) }
      @stay.clear()
    }
  }

  "OK {@steering(reading.celsius)} {@temper}{if is_late { " late" } else { "" }}"
}

fn Batch.is_cold_or_old(self, reading: Reading) -> Bool {
  first = @working.first() else return false
  is_cold = @life.floor is some(floor) and reading.celsius < floor
  is_old = @life.working is some(working) and reading.at - first.at > working
  (is_cold or is_old) and @times.all(at => at < reading.at)
}

// The unsaved reading that counts, by the list in NOTES.md. `next` has the next reading, if any.
fn Batch.waiting(self, next: List<Sent>) -> Sent? {
  (name, low, high, _) = segments[@segment]
  candidates = @unsaved + next
  above = candidates.filter(s => s.reading.celsius > high).sorted_by(s => s.reading.celsius)
  below = candidates.filter(s => s.reading.celsius < low).sorted_by(s => -s.reading.celsius)
  overshoots = above.filter(s => name == "rewarm" and s.reading.celsius > limit)
  cold_or_old = @unsaved.filter(s => @is_cold_or_old(s.reading)).sorted_by(s => -s.reading.at)
  stopped = @unsaved.filter(s => s.has_stopped)
  overshoots.last()
    else stopped.first()
    else cold_or_old.first()
    else above.last()
    else below.last()
}

fn Batch.waiting_overshoot(self) -> Sent? {
  sent = try @waiting([])
  if segments[@segment].0 == "rewarm" and sent.reading.celsius > limit { sent } else { none }
}

fn Batch.status(take self) -> Text {
  if @waiting([]) is some(sent) { _ = @read(sent) }

  (name, _, _, full_hold) = segments[@segment]
  is_in_temper = @temper == "in-temper"
  hold = if is_in_temper { 0 } else { full_hold - (@stay.last() else 0) + (@stay.first() else 0) }
  work = if is_in_temper { shown(@life.working.map(working => working - @age())) } else { "-" }
  cold = if is_in_temper { shown(@life.floor.map(_ => @life.cold - @cold_time())) } else { "-" }
  lost = if @temper.starts_with("lost") { shown(@lost_at) } else { "-" }
  "OK {@recipe} {name} {@temper} at={shown(@latest())} celsius={shown(@celsius)}"
    + " hold={hold} work={work} cold={cold} lost={lost}"
}

fn shown(number: Int?) -> Text { number.map(value => "{value}") else "-" }

fn Batch.steering(self, celsius: Int) -> Text {
  (name, low, high, _) = segments[@segment]
  tenths_above = @aims.get(name).map(aim => celsius * 10 - aim) else 0
  if celsius < low or tenths_above < -1 { return "heat {name}" }
  if celsius > high or tenths_above > 1 { return "cool {name}" }
  "hold {name}"
}

pub data Server {
  life: Life = Life {},
  aims: Aims = Map(),
  batches: Map<Text, Batch> = Map(),
  // The batch that each connection named last, which is `ended` once that batch is.
  named: Map<Text, Text> = Map(),
  // The time that each connection was told then, and those that it has sent since.
  known: Map<Text, List<Int>> = Map(),
  times_sent: Map<Text, List<Int>> = Map(),  // The same, without the one that it was told.
}

const ended = ""  // No batch can have this name.

pub fn Server.batch_of(self, connection: Str) -> Batch? { @batches.get(try @named.get(connection)) }

pub fn Server.known_to(self, connection: Str) -> Int? { (try @known.get(connection)).max() }

pub fn Server.batch(edit self, connection: Str, name: Str, recipe: Str) -> Text {
  edit batch = @batches.get_or_insert(name, Batch { recipe, life: @life, aims: @aims })
  if batch.recipe != recipe { return "ERR wrong-recipe" }
  @named[connection] = name
  @times_sent[connection] = []
  if batch.latest() is some(at) {
    @known[connection] = [at]
    return "OK resumed {at}"
  }

  @known[connection] = []
  batch.unsaved.clear()
  "OK new"
}

pub fn Server.read(edit self, connection: Str, reading: Reading, is_disk_full: Bool) -> Text {
  if reading.celsius < -30 { return "ERR bad-probe" }
  name = @named.get(connection) else return "ERR no-batch"
  edit batch = @batches.get(name) else return "ERR no-batch"
  edit known = @known.get(connection) else panic("the connection has named a batch")
  edit times = @times_sent.get(connection) else panic("the connection has named a batch")
  sent = Sent {
    reading,
    has_jumped_back: known.any(at => at - reading.at > max_gap),
    has_stopped: times.last_items(20).count(at => at == reading.at) == 20,
  }

  known.push(reading.at)
  times.push(reading.at)
  if is_disk_full {
    batch.unsaved.push(sent)
    return "ERR not-saved"
  }

  worst = batch.waiting([sent]) else sent
  batch.unsaved.clear()
  if worst != sent { _ = batch.read(worst) }
  batch.read(sent)
}

pub fn Server.end(edit self, connection: Str) -> Text {
  name = @named.swap_remove(connection) else return "ERR no-batch"
  _ = @batches.swap_remove(name)
  for _, edit other in @named {
    if other == name { other = ended }
  }

  "OK"
}

pub fn Server.status(self, name: Str) -> Text {
  batch = @batches.get(name) else return "ERR no-batch"
  batch.status()
}

pub fn Server.list(self, after: Str) -> Text {
  var reply = "OK"
  for name in @batches.keys().filter(key => key > after).sorted().first_items(20) {
    reply.add(" {name}")
  }

  reply
}

pub fn Server.has_waiting_overshoot(self) -> Bool {
  @batches.any((_, batch) => batch.waiting_overshoot() is not none)
}

// The disk has worked for 5 seconds.
pub fn Server.save_overshoots(edit self) {
  for _, edit batch in @batches {
    sent = batch.waiting_overshoot() else continue
    batch.unsaved.clear()
    _ = batch.read(sent)
  }
}

pub fn Server.hang_up(edit self, connection: Str) { _ = @named.swap_remove(connection) }

pub fn Server.restart(edit self) {
  @named.clear()
  for _, edit batch in @batches { batch.unsaved.clear() }
}
