// pulse-master [--pulses] [FILE]
//
// Runs a scenario, and prints the log and then the dials that need inspection.
import cli
import io
import system
import ./hardware { Eeprom, Wires }
import ./inspection { InspectionList }
import ./line
import ./lineman
import ./logbook { Logbook }
import ./master { MemoryTooSmall, Settings }
import ./memory
import ./printed_log { PrintedLog }
import ./scenario { Invalid, Scenario }
import ./simulation
import ./station
import ./summary
import ./timetable { Unworkable }

// Every pulse goes through the function whose claims limit its current and fix its polarity.
claim never uses Wires.send except [master.Master.pulse_group]

// Nothing else can let a line off the pulse that it's owed, or move it on.
claim never uses line.Line.finish_pulse except [master.Master.pulse_group]
claim never uses line.Line.begin_beat except [master.Master.save_steps]

// A line only gets on the inspection list by way of a whole pulse's current, or of a visit.
claim never uses Logbook.tally except [line.Line.finish_pulse]
claim never uses Logbook.mark_faulty except [lineman.make_visit]

// It only comes off by way of a visit, whose claims say that the dials have been set.
claim never uses Logbook.sign_off except [lineman.make_visit]

// Every save goes through the function whose claim says how a position may move.
claim never uses memory.Memory.save except [master.Master.save_steps]

// A memory is only replaced by the function that carries its positions over first.
claim never uses station.Station.fit_blank_memory except [simulation.replace_memory]

// The EEPROM is only written by the steps whose claims say what a cut can leave.
claim never uses Eeprom.write except [memory.write_byte]
claim never uses memory.write_byte except [memory.write_slot]
claim never uses memory.write_slot except [memory.Memory.save]

// Drives a station's simulated clocks through the outages and faults in a scenario.
data Options {
  file: cli.FileOrDash?,  // the scenario, or standard input if it's left out
  pulses: Bool,           // log every pulse and its current
}

Options is cli.Cli { file as "FILE" }

data Refusal { message: Text }

fn read_scenario(file: cli.FileOrDash?) -> Scenario fails Refusal {
  bytes = io.reader_or_stdin(file?.path()).read_all() catch e { fail Refusal { message: "{e}" } }
  text = bytes.utf8() else fail Refusal { message: "the scenario isn't UTF-8 text" }
  scenario.parse(text) catch Invalid(e) {
    place = if e.line_number is some(number) { "line {number}: " } else { "" }
    fail Refusal { message: place + e.message }
  }
}

fn install(given: Scenario) -> Settings fails Refusal {
  simulation.install(given) catch e {
    message = match e {
      MemoryTooSmall(small) => "the memory needs {small.needed} bytes to hold two records"
      Unworkable(:line_too_heavy(member)) =>
        "{given.wires[member.line].name} needs a supply of {member.limit} mA: "
          + "a coil's current for each clock, and one more to detect a short"
      Unworkable(:beat_too_long(length)) =>
        "stepping every line once would take {length}, and catching up needs 30s or less"
    }

    fail Refusal { message }
  }
}

// Returns whether anything needs inspection.
fn run(options: Options) -> Bool {
  claim if succeeds {
    last InspectionList.needs_inspection(_) returned is_needed and is_needed == result
  }

  given = read_scenario(options.file)
  settings = install(given)
  printed_log.print_opening(settings.timetable, given.wires)

  log = PrintedLog { wires: given.wires, shows_pulses: options.pulses }
  var list = InspectionList(given.wires.size)
  station = with Logbook = edit list {
    with Logbook = log { simulation.run(given, settings) }
  }

  Console.print("\n{summary.text(station, list)}")
  list.needs_inspection()
}

fn main() -> u8 {
  // A run that finishes, with its output written, exits with 1 if anything needs inspection, and
  // otherwise with 0.
  claim Stdout.flush returned :failed(_)
    or every InspectionList.needs_inspection(_) returned is_needed {
      result == if is_needed { 1 } else { 0 }
    }

  // If output was lost, it exits with 101, unless that's because a pipe's reader has gone.
  claim every Stdout.flush() returned flushed {
    if flushed is :failed(reason) {
      result == if reason == :closed { 141 } else { 101 }
    }
  }

  // A run exits with 0 or 1 only once all that it printed is known to have been written.
  claim if result <= 1 {
    after run(_) returned _ { last Stdout.flush returned :done }
  }

  claim after Stdout.flush() returned _ { Console.print never called }

  options = cli.read<Options>("pulse-master") catch e { return cli.report(e) }
  needs_inspection = run(options) catch e {
    return io.report(2, "pulse-master: {system.unquoted_line(e.message)}")
  }

  // The runtime reports lost output by itself, in these words, but only if main returns 0.
  match Stdout.flush() {
    :done => if needs_inspection { 1 } else { 0 }
    :failed(:closed) => 141  // A pipe's reader has gone, and SIGPIPE is being ignored.
    :failed(_) => io.report(101, "The program couldn't write its standard output.")
  }
}
