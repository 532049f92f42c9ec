// A chiller as the technician types it.
import unicode
import ./chiller { Chiller, Output, Power, Reading, Tenths, max_kw }

pub data ChillerForm { name: Text = "", lowest: Text = "", highest: Text = "", readings: Text = "" }

pub table Field | title: Str           | example: Str {
  chiller_name  | "Name"               | "CH-1"
  lowest        | "Lowest output, kW"  | "450"
  highest       | "Highest output, kW" | "1500"
  readings      | "Power use, kW"      | "450=88 900=131.5 1500=238"
}

pub data Mistake { field: Field, message: Text }

pub fn ChillerForm.of(known: Chiller) -> ChillerForm {
  pairs = known.readings.map(each => "{each.output}={each.power.text().without_trailing_zeros()}")
  ChillerForm {
    name: known.name,
    lowest: "{known.lowest}",
    highest: "{known.highest}",
    readings: pairs.join(" "),
  }
}

pub fn ChillerForm.text(self, field: Field) -> edit Text {
  match field {
    :chiller_name => @name
    :lowest => @lowest
    :highest => @highest
    :readings => @readings
  }
}

// Fails with the first field that's wrong. `other_names` are those of the plant's other machines.
pub fn ChillerForm.read(self, other_names: [Text]) -> Chiller {
  name = unicode.trim(@name)
  if name.is_blank() {
    fail Mistake { field: :chiller_name, message: "Give the chiller a name." }
  }

  if other_names.any(other => unicode.name_key(other) == unicode.name_key(name)) {
    fail Mistake { field: :chiller_name, message: "Another chiller has that name." }
  }

  lowest = read_output(@lowest, :lowest)
  highest = read_output(@highest, :highest)
  if highest < lowest {
    fail Mistake { field: :highest, message: "The highest output can't be below the lowest." }
  }

  var readings = List<Reading>()
  for pair in @readings.words() { readings.push(read_pair(pair)) }
  readings.sort_by(reading => reading.output)
  if not chiller.outputs_rise(readings) {
    fail Mistake { field: :readings, message: "Give each load only once." }
  }

  if not chiller.covers(readings, lowest, highest) {
    fail Mistake {
      field: :readings,
      message: "Give the power at {lowest} kW or less, and at {highest} kW or more.",
    }
  }

  Chiller { name, lowest, highest, readings }
}

fn read_output(typed: Str, field: Field) -> Output {
  if typed.trim().to_int() is some(number) and Output.of(number) is some(output) { return output }
  fail Mistake { field, message: "An output is a whole number from 1 to {max_kw}." }
}

fn read_pair(pair: Str) -> Reading {
  (load, some(drawn)) = pair.cut('=')
    else fail Mistake { field: :readings, message: "Write {pair} as load=power, with no spaces." }
  output = read_output(load, :readings)
  if Tenths.read(drawn) is some(number) and Power.of(number) is some(power) {
    return Reading { output, power }
  }

  fail Mistake {
    field: :readings,
    message: "In {pair}, power must be from 0.1 to {max_kw}, with at most one decimal place.",
  }
}
