// Runs generated commands on both the program and a simple model, and compares their answers. The
// model shares no code with the program, so that one slip can't change both.
import random
import server/scenarios { power_loss }
import ./scenes { already_counted, failure, spinner, tear_write, try_spinner, with_specimen }

// There are few names, so that generated commands often meet, and one begins with the other.
table Specimen | text: Str | positions: Int {
  a            | "A"       | 2
  a1           | "A1"      | 1
}

type Step = nrm | af10 | af20

// A holder position, or 0 for the empty holder. Neither holder has a third position.
type SlotNumber = Int where 0 <= it <= 3

// A `log` with a position's number, or a `background`.
data Attempt {
  specimen: Specimen,
  step: Step,
  slot: SlotNumber,
  value: i8,
  replace: Bool,
  follows_torn_write: Bool,
}

fn Attempt.components(self) -> List<Int> { [Int(@value), 1 - Int(@value), 3 * Int(@value)] }

fn Attempt.command(self) -> Text {
  verb = if @slot == 0 { "background" } else { "log" }
  position = if @slot == 0 { "" } else { "{@slot}" }
  numbers = @components().map(n => "{n}").join(" ")
  flag = if @replace { "--replace" } else { "" }
  "{verb} {@specimen.text} {@step.name} {position} {numbers} {flag}"
}

type Fix = rename(Step, Step) | withdraw(Step) | restore(Step)

type ModelCommand = log(Attempt) | next(Specimen, Step, value: i8) | fix(Specimen, Fix)

// A reading that the model has accepted.
data Kept { attempt: Attempt, name: Step, is_replaced: Bool = false, is_withdrawn: Bool = false }

// One specimen's run, from the words of SPEC.md, README.md and NOTES.md.
data Model {
  specimen: Specimen,
  kept: List<Kept> = [],
  withdrawals: List<(Step, List<Int>)> = [],  // those that haven't been undone, oldest first
  last_fix: Fix? = none,
  last_in_turn: Attempt? = none,  // the last record, if it filled its step's first gap
}

fn Model.readings_of(self, step: Step) -> List<Int> {
  var found = List<Int>()
  for at, had in @kept {
    if had.name == step and not had.is_withdrawn { found.push(at) }
  }

  found
}

fn Model.counted(self, step: Step, slot: Int) -> Int? {
  @readings_of(step).first_where(at => @kept[at].attempt.slot == slot and not @kept[at].is_replaced)
}

// Returns the exit code.
fn Model.log(edit self, attempt: Attempt) -> Int {
  earlier = @counted(attempt.step, attempt.slot)
  if earlier is some(at) and @kept[at].attempt.value == attempt.value { return 0 }
  if attempt.slot > @specimen.positions or attempt.replace != (earlier is not none) { return 1 }
  is_in_turn = @missing_positions(attempt.step).first() == attempt.slot
  @last_in_turn = if is_in_turn { attempt } else { none }
  if earlier is some(at) { @kept[at].is_replaced = true }
  @kept.push(Kept { attempt, name: attempt.step })
  @last_fix = none
  0
}

// Returns false if it's refused.
fn Model.make(edit self, fix: Fix) -> Bool {
  match fix {
    :rename(from, to) => {
      moved = @readings_of(from)
      if moved.is_empty() or from == to { return false }
      if moved.any(at => @counted(to, @kept[at].attempt.slot) is not none) { return false }
      for at in moved { @kept[at].name = to }
    }
    :withdraw(step) => {
      moved = @readings_of(step)
      if moved.is_empty() { return false }
      for at in moved { @kept[at].is_withdrawn = true }
      @withdrawals.push((step, moved))
    }
    :restore(step) => {
      latest = @withdrawals.find_last_where(((name, _)) => name == step) else return false
      if not @readings_of(step).is_empty() { return false }
      for at in @withdrawals.remove(latest).1 { @kept[at].is_withdrawn = false }
    }
  }

  @last_fix = fix
  @last_in_turn = none
  true
}

fn Model.missing_positions(self, step: Step) -> List<Int> {
  [1, 2][..@specimen.positions].filter(slot => @counted(step, slot) is none)
}

fn Model.progress(self, step: Step) -> Text {
  if @moment(step) is not none { return "step complete" }
  count = @specimen.positions - @missing_positions(step).size
  background = if @counted(step, 0) is none { "no background" } else { "background read" }
  "step incomplete: {count} of {@specimen.positions} positions, {background}"
}

fn Model.components(self, step: Step, slot: Int) -> List<Int>? {
  @kept[try @counted(step, slot)].attempt.components()
}

// The spec's rule in whole numbers, which gives the moment times the number of positions.
fn Model.sums(self, step: Step) -> List<Int>? {
  var sums = (try @components(step, 0)).map(n => -n * @specimen.positions)
  for slot in 1..=@specimen.positions {
    for axis, n in try @components(step, slot) { sums[axis] += n }
  }

  sums
}

// Dividing by 1 or 2 is exact.
fn Model.moment(self, step: Step) -> List<F64>? {
  (try @sums(step)).map(sum => F64(sum) / F64(@specimen.positions))
}

// Returns the figures that are nearest to a scatter, given the squares of a distance and of a
// magnitude. There are two only if it's exactly halfway, which whole numbers tell without error.
fn nearest_figures(distance_squared: Int, magnitude_squared: Int) -> List<Text> {
  // The scatter is the root of this ratio, in twentieths of a percent.
  scaled = 2000 * 2000 * distance_squared
  twentieths = (scaled / magnitude_squared).isqrt()
  is_halfway = twentieths % 2 == 1 and twentieths * twentieths * magnitude_squared == scaled
  nearest = (twentieths + 1) / 2
  choices: List<Int> = if is_halfway { [nearest - 1, nearest] } else { [nearest] }
  choices.map(tenths => if tenths > 9999 { ">999.9%" } else { "{tenths / 10}.{tenths % 10}%" })
}

expect nearest_figures(13 * 13, 16 * 16) == ["81.2%", "81.3%"]
expect nearest_figures(812_499 * 812_499, 1_000_000_000_000) == ["81.2%"]
expect nearest_figures(812_501 * 812_501, 1_000_000_000_000) == ["81.3%"]
expect nearest_figures(0, 1) == ["0.0%"] and nearest_figures(100, 1) == [">999.9%"]

// Returns the words that `status` may have for the step. Each is a list of those allowed there.
fn Model.status_words(self, step: Step) -> List<List<Text>> {
  sums = @sums(step) else {
    positions = @missing_positions(step).map(slot => "{slot}").join("-")
    background = if @counted(step, 0) is none { "background" } else { "" }
    return "{step.name} needs {positions} {background}".words().map(word => [word])
  }

  magnitude_squared = sums.sum(sum => sum * sum)
  if magnitude_squared == 0 { return [[step.name], ["complete"]] }

  // Like the sums, each distance is multiplied by the number of positions.
  var words: List<List<Text>> = [[step.name], ["complete,"], ["scatter"]]
  background = @components(step, 0) else panic("it's complete")
  for slot in 1..=@specimen.positions {
    var distance_squared = 0
    for axis, n in @components(step, slot) else panic("it's complete") {
      distance_squared += ((n - background[axis]) * @specimen.positions - sums[axis]).pow(2)
    }

    words.push(nearest_figures(distance_squared, magnitude_squared))
  }

  words
}

fn Model.steps(self) -> List<Step> {
  var steps = List<Step>()
  for had in @kept {
    if not had.is_withdrawn { steps.push_unique(had.name) }
  }

  steps
}

fn Model.path(self) -> List<Text> {
  @steps().filter_map(step => "{step.name},{(try @moment(step)).map(part => "{part}").join(",")}")
}

fn Model.summary_line(self) -> Text {
  complete = @path().size
  "{@specimen.text} {complete} complete, {@steps().size - complete} incomplete\n"
}

fn Kept.row(self) -> Text {
  slot = if @attempt.slot == 0 { "background" } else { "position {@attempt.slot}" }
  var marks = List<Text>()
  if @is_replaced { marks.push("replaced") }
  if @is_withdrawn { marks.push("withdrawn") }
  if @name != @attempt.step { marks.push("now {@name.name}") }
  numbers = @attempt.components().map(n => "{n}").join(" ")
  "{@attempt.step.name} {slot} {numbers} {marks.join(", ")}".trim()
}

fn expect_fix(edit model: Model, fix: Fix) {
  is_repeat = model.last_fix == fix
  is_accepted = is_repeat or model.make(fix)
  name = model.specimen.text
  (command, line) = match fix {
    :rename(from, to) => (
      "rename {name} {from.name} {to.name}",
      "renamed {name} {from.name} to {to.name} ({model.progress(to)})",
    )
    :withdraw(step) => ("withdraw {name} {step.name}", "withdrawn {name} {step.name}")
    :restore(step) =>
      ("restore {name} {step.name}", "restored {name} {step.name} ({model.progress(step)})")
  }

  outcome = try_spinner(command)
  printed = if is_repeat { "already {line}\n" } else if is_accepted { "{line}\n" } else { "" }
  expect (outcome.exit_code, outcome.stdout) == (if is_accepted { 0 } else { 1 }, printed)
}

fn expect_next(edit model: Model, step: Step, value: i8) {
  specimen = model.specimen
  var attempt = Attempt {
    specimen,
    step,
    slot: 0,
    value,
    replace: false,
    follows_torn_write: false,
  }

  numbers = attempt.components().map(n => "{n}").join(" ")
  outcome = try_spinner("log {specimen.text} {step.name} next {numbers}")

  var verb = "logged"
  if model.last_in_turn is some(last) and last.step == step and last.value == value {
    verb = "already logged"
    attempt.slot = last.slot
  } else {
    attempt.slot = model.missing_positions(step).first() else {
      expect outcome == failure(1, "that step has a reading in every position")
      return
    }

    for slot in 1..=specimen.positions {
      if model.counted(step, slot) is some(at) and model.kept[at].attempt.value == value {
        expect outcome == failure(1, already_counted(slot))
        return
      }
    }
  }

  expect model.log(attempt) == 0
  line = "{verb} {specimen.text} {step.name} position {attempt.slot} ({model.progress(step)})\n"
  expect (outcome.exit_code, outcome.stdout) == (0, line)
}

// Rewrites a row of `steps` as the export has it. The model's moments need under five digits.
fn listed_step(line: Str) -> Text {
  cells = line.words().list()
  numbers = cells[1..4].map(cell => "{cell.to_float() else panic("{cell} isn't a number")}")
  "{cells[0]},{numbers.join(",")}"
}

fn expect_status(model: Model) {
  status = spinner("status {model.specimen.text}")
  lines = status.lines()
  expect lines.size == model.steps().size and status == lines.map(line => "{line}\n").join("")
  for at, step in model.steps() {
    words = lines[at].split(' ').list()
    allowed = model.status_words(step)
    expect words.size == allowed.size
    for column, word in words { expect allowed[column].has(word) }
  }
}

fn expect_reports(models: [Model]) {
  for model in models {
    name = model.specimen.text
    expect spinner("readings {name}").lines()[1..].map(line => line.words().list().join(" "))
      == model.kept.map(had => had.row())
    expect spinner("export {name}").lines()[1..].map(line => line.split(',').list()[..4].join(","))
      == model.path()
    expect spinner("steps {name}").lines()[1..].map(listed_step) == model.path()
    expect_status(model)
  }

  expect spinner("specimens") == models.map(model => model.summary_line()).join("")
}

fn expect_like_model(commands: [ModelCommand]) {
  with_specimen(() => {
    _ = spinner("start A1 --positions 1")
    var models = Specimen.all.map(specimen => Model { specimen })
    for at, command in commands {
      match command {
        :log(attempt) => {
          if attempt.follows_torn_write { tear_write() }
          expect try_spinner(attempt.command()).exit_code
            == models[Int(attempt.specimen)].log(attempt)
        }
        :next(specimen, step, value) => expect_next(edit models[Int(specimen)], step, value)
        :fix(specimen, fix) => expect_fix(edit models[Int(specimen)], fix)
      }

      if at % 20 == 19 { expect_reports(models) }
    }

    power_loss()
    expect_reports(models)
  })
}

test "matches a simple model" (attempts: List<Attempt>) with scenarios {
  expect_like_model(attempts.map(attempt => ModelCommand.log(attempt)))
}

test "matches a simple model, with corrections" (commands: List<ModelCommand>) with scenarios {
  expect_like_model(commands)
}

// On paper these are 81.25% and 31.25%, and floating point lands just below one of them.
test "matches a simple model when a scatter is exactly halfway" with scenarios {
  values: List<i8> = each([-3, 0, 26], [43, 1, 21])
  var commands = List<ModelCommand>()
  for slot, value in values {
    commands.push(:log(Attempt {
      specimen: :a,
      step: :nrm,
      slot,
      value,
      replace: false,
      follows_torn_write: false,
    }))
  }

  expect_like_model(commands)
}

fn likely_command(edit rng: random.Rng) -> ModelCommand {
  specimen = if rng.below(4) == 0 { Specimen.a1 } else { Specimen.a }
  step = Step.all[rng.below(3)]
  match rng.below(15) {
    0 | 1 => :fix(specimen, :rename(step, Step.all[rng.below(3)]))
    2 | 3 => :fix(specimen, :withdraw(step))
    4..=6 => :fix(specimen, :restore(step))
    7..=9 => :next(specimen, step, i8(rng.below(2)))
    else => :log(Attempt {
      specimen,
      step,
      slot: rng.below(3),
      value: i8(rng.below(5) - 2),
      replace: rng.below(4) == 0,
      follows_torn_write: false,
    })
  }
}

// Generated lists are mostly too short to correct a correction.
test "matches a simple model over a long run" with scenarios {
  var rng = random.new(each(0..20)), commands = List<ModelCommand>()
  for _ in 0..250 { commands.push(likely_command(edit rng)) }
  expect_like_model(commands)
}
