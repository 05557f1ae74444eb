// The commands that a technician can give, and what each does to the journal.
pub module

import cli
import journal
import measurement/events { Event, Request }
import measurement/moments { Component, Vector }
import measurement/runs { Name, Position, Reading, Slot }
import wording/confirmations
import wording/reports

pub type Command =
  // begin a specimen's run, and create the journal if it's new
  | start(specimen: Name, Holder)
  // log a reading of the specimen in one holder position, given by its number or as next
  | log(
    specimen: Name,
    step: Name,
    position: Choice,
    x: Component,
    y: Component,
    z: Component,
    Logging,
  )
  // log a reading of the empty holder
  | background(specimen: Name, step: Name, x: Component, y: Component, z: Component, Logging)
  // move a step's readings to another name, joining any that it has
  | rename(specimen: Name, old: Name, new: Name)
  // set a step's readings aside, so that they count toward nothing
  | withdraw(specimen: Name, step: Name)
  // undo a step's latest withdrawal
  | restore(specimen: Name, step: Name)
  // list the specimens, and count their complete and incomplete steps
  | specimens
  // show what each step still needs, or how well its positions agree
  | status(specimen: Name)
  // list a specimen's raw readings, in the order they were logged
  | readings(specimen: Name)
  // list a specimen's completed steps, with their corrected moments
  | steps(specimen: Name)
  // print a specimen's demagnetization path as CSV
  | export(specimen: Name)

pub Command is cli.Cli

// How a technician gives a holder position.
pub type Choice = number(Position) | next

pub Choice is Shown {
  fn text(self) -> Text {
    if self is :number(position) { "{position}" } else { "next" }
  }
}

pub Choice is FromText {
  misfit = "has to be an integer that's 1 or more, or the word next"

  fn read(text: Str) -> Choice? {
    if text == "next" { return :next }
    :number(try Position.of(try text.to_int()))
  }
}

pub data Holder {
  positions: Position,  // how many holder positions each step is read in
}

Holder is cli.Cli { positions as "--positions N" }

pub data Logging {
  replace: Bool,  // count this in place of an earlier reading, which stays in the journal
}

Logging is cli.Cli

// Whether the technician gave this command in order to make this request for this specimen.
spec fn asks_for(command: Command, name: Name, request: Request) -> Bool {
  match request {
    :exactly(event) => asks_to_log(command, name, event)
    :next(named, moment) => command is :log(specimen, step, :next, x, y, z, _)
      and name == specimen
      and named == step
      and identical(moment, Vector { x, y, z })
  }
}

// Whether the technician gave this command in order to log this event for this specimen.
spec fn asks_to_log(command: Command, name: Name, event: Event) -> Bool {
  match command {
    :start(specimen, holder) => name == specimen and event == :started(holder.positions)
    :log(specimen, step, :number(position), x, y, z, logging) => name == specimen
      and logs_reading(event, step, :position(position), Vector { x, y, z }, logging)
    :log(_, _, :next, _, _, _, _) => false
    :background(specimen, step, x, y, z, logging) =>
      name == specimen and logs_reading(event, step, :background, Vector { x, y, z }, logging)
    :rename(specimen, from, to) => name == specimen and event == :corrected(:rename(from, to))
    :withdraw(specimen, step) => name == specimen and event == :corrected(:withdraw(step))
    :restore(specimen, step) => name == specimen and event == :corrected(:restore(step))
    :specimens | :status(_) | :readings(_) | :steps(_) | :export(_) => false
  }
}

spec fn logs_reading(
  event: Event,
  step: Name,
  slot: Slot,
  moment: Vector,
  logging: Logging,
) -> Bool {
  event is :measured(reading) | :remeasured(reading)
    and reading.step == step
    and reading.slot == slot
    and identical(reading.moment, moment)
    and (event is :remeasured(_)) == logging.replace
}

// Carries out a command, and returns what to print.
pub fn run(folder: Path, command: Command) -> Text {
  // Only what the technician asked for is logged, and it's never confirmed unless it was.
  claim before journal.record(_, specimen, request) { asks_for(command, specimen, request) }
  claim if succeeds
      and command is not :specimens | :status(_) | :readings(_) | :steps(_) | :export(_) {
    journal.record returned _
  }

  // Only the journal turns a command down, and only main prints.
  claim if fails {
    journal.record failed _ or journal.load failed _ or journal.load_all failed _
  }

  claim never uses Console
  claim never uses Stdout

  claim if succeeds and command is :specimens {
    last journal.load_all returned loaded and result == reports.specimens(loaded)
  }

  // A report is made from the whole of that specimen's run.
  claim if succeeds and command is :status(specimen) {
    last journal.load(_, specimen) returned loaded and result == reports.status(loaded)
  }

  claim if succeeds and command is :readings(specimen) {
    last journal.load(_, specimen) returned loaded and result == reports.readings(loaded)
  }

  claim if succeeds and command is :steps(specimen) {
    last journal.load(_, specimen) returned loaded
      and result == reports.steps(loaded.completed_steps())
  }

  claim if succeeds and command is :export(specimen) {
    last journal.load(_, specimen) returned loaded
      and result == reports.path_csv(loaded.completed_steps())
  }

  match command {
    :start(specimen, holder) => record(folder, specimen, :exactly(:started(holder.positions)))
    :log(specimen, step, :number(position), x, y, z, logging) => {
      reading = Reading { step, slot: :position(position), moment: Vector { x, y, z } }
      record(folder, specimen, request_to_log(reading, logging))
    }
    :log(specimen, step, :next, x, y, z, _) =>
      record(folder, specimen, :next(step, Vector { x, y, z }))
    :background(specimen, step, x, y, z, logging) => {
      reading = Reading { step, slot: :background, moment: Vector { x, y, z } }
      record(folder, specimen, request_to_log(reading, logging))
    }
    :rename(specimen, from, to) => record(folder, specimen, :exactly(:corrected(:rename(from, to))))
    :withdraw(specimen, step) => record(folder, specimen, :exactly(:corrected(:withdraw(step))))
    :restore(specimen, step) => record(folder, specimen, :exactly(:corrected(:restore(step))))
    :specimens => reports.specimens(journal.load_all(folder))
    :status(specimen) => reports.status(journal.load(folder, specimen))
    :readings(specimen) => reports.readings(journal.load(folder, specimen))
    :steps(specimen) => reports.steps(journal.load(folder, specimen).completed_steps())
    :export(specimen) => reports.path_csv(journal.load(folder, specimen).completed_steps())
  }
}

fn request_to_log(reading: Reading, logging: Logging) -> Request {
  :exactly(if logging.replace { :remeasured(reading) } else { :measured(reading) })
}

// Has the journal log what's requested, and returns the line that confirms it.
fn record(folder: Path, specimen: Name, request: Request) -> Text {
  claim if succeeds {
    last journal.record returned confirmation
      and result == confirmations.line(specimen, confirmation)
  }

  confirmations.line(specimen, journal.record(folder, specimen, request))
}
