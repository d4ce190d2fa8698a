// Makes a batch on scales that round to their steps, and compares its record with what really went
// in. Nothing here knows when the server has a bottle weighed, or how it uses the weight.
import ./lab { IngredientLine, ingredients_in, Lab, number }

const precisions = [1, 10, 50]

// At 1%, each material's target is just large enough for the scale in the same position.
const materials = ["rose", "musk", "dpg"]

type Workshop {
  server: Lab,
  contents: Map<Text, Int> = Map(),  // what's really in the bottle
  errors: [Int; 3] = [0; 3],         // the total that each scale has been wrong by
  in_doubt: (Text, Int)? = none,     // a pour that hasn't been reported, and its real weight
}

fn Workshop.new() -> Workshop {
  var server = Lab(["MATERIAL rose", "MATERIAL musk", "MATERIAL dpg"])
  for station, precision in precisions {
    expect server.send("STATION s{station} machine {precision}", station) == "OK"
    for material in materials[station..] {
      expect server.send("STOCK {material} 1000000", station) == "OK"
    }
  }

  expect server.send("QUEUE t 100000 1 rose 100 musk 1000 dpg 5000") == "OK"
  Workshop { server }
}

fn Workshop.recorded(edit self, material: Str) -> IngredientLine {
  ingredients_in(@server.send("RECORD t")).first_where(it => it.material == material)
    else panic("that's an ingredient")
}

fn Workshop.read_scale(edit self, scale: Int, weight: Int) -> Int {
  precision = precisions[scale]
  reading = (weight + precision / 2) / precision * precision
  @errors[scale] += (reading - weight).abs()
  reading
}

fn Workshop.change_scale(edit self, station: Int, scale: Int) {
  expect @server.send("STATION s{station} machine {precisions[scale]}", station) == "OK"
}

// Sends the report that settles a pour. Only the scales that are precise enough for its ingredient
// may be to blame if the wrong weight is counted, and the bottle never seems to have been spilled.
fn Workshop.settle(edit self, station: Int, report: Str) {
  (material, real_weight) = @in_doubt.take() else panic("there's a pour to settle")
  IngredientLine { allowed, poured: before, .. } = @recorded(material)
  var excusable = 0
  for scale, precision in precisions {
    if precision <= allowed { excusable += @errors[scale] }
  }

  reply = @server.send(report, station)
  expect reply.starts_with("OK") and not reply.starts_with("OK spilled")
  expect (@recorded(material).poured - before - real_weight).abs() <= excusable
}

type StationNumber = Int where 0 <= it <= 2
type Miss = Int where -25 <= it <= 25
type Fate = reported | unreported | never_made

// A station reads its own scale, but may be registered with a finer one at one end of a step.
type Switch = stays | to_finest | from_finest

// A station takes the bottle and carries out one step, missing a pour's amount by this many mg.
fn Workshop.work(edit self, station: Int, miss: Int, fate: Fate, switch: Switch) {
  @server.now += 2m

  // A finer scale might be told to weigh for an ingredient that the station's own is too coarse
  // for.
  starts_fine = switch is :from_finest and @server.send("BATCHES") == "OK 1\nt ready"
  @change_scale(station, if starts_fine { 0 } else { station })
  reply = @server.send("NEXT", station)
  @change_scale(station, if switch is :to_finest { 0 } else { station })
  match reply.words().list() {
    ["POUR", _, step, material, amount] => {
      weight = if fate is :never_made { 0 } else { max(number(amount) + miss, 0) }
      @contents.get_or_insert(material, 0) += weight
      @in_doubt = (material, weight)
      if fate is :reported {
        @settle(station, "DONE t {step} {@read_scale(station, weight)}")
      }
    }
    ["WEIGH", _, step] => {
      report = "WEIGHED t {step} {@read_scale(station, @contents.values().sum())}"
      if @in_doubt is none {
        expect @server.send(report, station).starts_with("OK ready")
      } else {
        @settle(station, report)
      }
    }
    else => expect reply == "IDLE"
  }
}

test "the error of a scale that's too coarse for an ingredient is never put down to it" (
  turns: [(StationNumber, Miss, Fate, Switch)],
) {
  var workshop = Workshop()
  for (station, miss, fate, switch) in turns { workshop.work(station, miss, fate, switch) }
}
