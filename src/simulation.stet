// Puts the master in the simulated station, and starts it again after each outage.
import ./hardware { Eeprom, PowerOff, Timer, Wires }
import ./line { Setup }
import ./master { Settings }
import ./scenario { Scenario }
import ./station { Station }

// Fails if the master couldn't keep time with this supply and memory.
pub fn install(scenario: Scenario) -> Settings {
  claim if succeeds { result.timetable.supply == scenario.supply }
  claim if succeeds {
    result.lines.size == scenario.wires.size and every index, wire in scenario.wires {
      result.lines[index].load == wire.load() and result.lines[index].pace == wire.pace
    }
  }

  lines = scenario.wires.map(wire => Setup { load: wire.load(), pace: wire.pace })
  hands = scenario.wires.map(wire => wire.position)
  Settings(lines, hands, scenario.supply, scenario.memory.size)
}

// Returns the station as it is at the end of the run.
pub fn run(scenario: Scenario, take settings: Settings) -> Station {
  var station = Station(scenario)
  loop {
    while station.wait_for_replacement() { replace_memory(edit station, edit settings) }
    if not station.wait_for_power() { return station }

    with Timer, Eeprom, Wires = edit station {
      master.run(settings) catch PowerOff(_) {}
    }
  }
}

fn replace_memory(edit station: Station, edit settings: Settings) {
  // The old memory is never thrown away until its positions have been read.
  claim before Station.fit_blank_memory(_) { Settings.carry_over returned _ }

  with Timer, Eeprom = edit station { settings.carry_over() }
  station.fit_blank_memory()
}
