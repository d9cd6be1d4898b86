// Words an instrument's faults for the engineer.
import printf
import ./accents
import ./articulations { Articulation }
import ./checks { Finding }
import ./faults { Fault }
import ./instruments { Instrument, Region }
import ./loops { Playback }
import ./midi { Midi }
import ./recordings { Inventory, Recording }
import ./zones { Area, Span, Takes, Zone }

pub data Report { lines: List<Text> = [], fault_count: Int = 0 }

pub fn of(name: Str, instrument: Instrument, inventory: Inventory) -> Report {
  // The count is 0, and the last line says "no faults", exactly if no strike has a fault.
  claim if succeeds {
    (result.fault_count == 0) == faults.is_clean(instrument, inventory)
      and result.lines.last() is some(last)
      and last.ends_with(": no faults") == faults.is_clean(instrument, inventory)
  }

  // Each range that's found is counted, and has its line.
  claim if succeeds and checks.all_findings(instrument, inventory) returns findings {
    result.fault_count == findings.size
      and every finding in findings { result.lines.has(heading(finding, instrument)) }
  }

  var report = Report {}
  regions = instrument.regions.size.with_noun("region", "regions")
  report.add_line("{name}: {regions}, checked on {describe_area(instrument.range)}")
  for articulation in instrument.articulations {
    if articulation.switch is none { continue }
    keys = describe_keys(articulation.range.keys)
    report.add_line("  checked with {describe_articulation(articulation)}: {keys}")
  }

  findings = checks.all_findings(instrument, inventory)
  for at, finding in findings {
    invariant every done in findings[..at] { report.lines.has(heading(done, instrument)) }

    report.add_finding(finding, instrument, inventory)
  }

  unchecked = list_unchecked(instrument)
  if not unchecked.is_empty() { report.add_line("  not checked: {unchecked.join(", ")}") }

  report.lines.push(verdict(printf.replace_control_chars(name), report.fault_count))
  report
}

fn list_unchecked(instrument: Instrument) -> List<Text> {
  var names = instrument.unchecked.keys().sorted()
  if instrument.regions.any(
    region => region.played_loop is some(played) and played.has_stored_point()
  ) {
    names.push("stored loop points")
  }

  names
}

fn verdict(name: Str, count: Int) -> Text {
  claim result.ends_with(": no faults") == (count == 0)

  if count == 0 { "{name}: no faults" } else { "{name}: {count.with_noun("fault", "faults")}" }
}

fn heading(finding: Finding, instrument: Instrument) -> Text {
  Finding { fault, patch, only_in } = finding
  ending = if only_in is some(articulation) {
    ", {describe_articulation(articulation)}"
  } else {
    ""
  }

  printf.replace_control_chars("  {title(fault, instrument)}: {describe_zone(patch.zone)}{ending}")
}

fn Report.add_finding(edit self, finding: Finding, instrument: Instrument, inventory: Inventory) {
  claim @fault_count == old @fault_count + 1
  claim (old @lines + [heading(finding, instrument)]).is_prefix_of(@lines)

  Finding { fault, patch, .. } = finding
  @fault_count += 1
  @lines.push(heading(finding, instrument))
  for index in patch.regions.keys().sorted() {
    region = instrument.regions[index]
    @add_line("    line {region.line}: {explain(fault, patch.zone, region, inventory)}")
  }
}

// Maps come from other people, and mustn't be able to send escapes to the terminal.
fn Report.add_line(edit self, line: Str) { @lines.push(printf.replace_control_chars(line)) }

fn title(fault: Fault, instrument: Instrument) -> Text {
  match fault {
    :hole => "hole"
    :hole_in_layer(layer) => "hole in layer {instrument.layers[layer].name}"
    :release_hole(layer) => "release hole in layer {instrument.layers[layer].name}"
    :overlap => "overlap"
    :missing_recording => "missing recording"
    :nothing_to_play => "nothing to play"
    :bad_loop => "bad loop"
    :overstretched => "overstretched"
    :wrong_pitch => "wrong pitch"
    :switch_clash => "switch clash"
  }
}

fn explain(fault: Fault, zone: Zone, region: Region, inventory: Inventory) -> Text {
  (sample, recording) = (region.sample, inventory.get(region.place))
  match fault {
    :hole | :hole_in_layer(_) | :release_hole(_) | :overlap | :switch_clash => sample
    :missing_recording if recording is not none => "{sample} has no frames"
    :missing_recording if accents.are_to_blame(region, inventory) =>
      "{sample} isn't in the inventory, which has it with its accents encoded differently"
    :missing_recording => "{sample} isn't in the inventory"
    :nothing_to_play => {
      frames = recording?.frames else panic("only a listed recording can end too soon")
      "{sample} {describe_late_start(region.playback, frames)}"
    }
    :bad_loop => {
      played = region.played_loop else panic("a region with a bad loop has a loop")
      defect =
        played.defect(recording?.frames, region.playback) else panic("a bad loop has a defect")
      "{sample} {describe_defect(defect)}"
    }
    :overstretched => "{sample} {describe_stretch(region, zone.area, pitch_of(recording))}"
    :wrong_pitch => {
      root = region.tuning.root else panic("a mistaken root is one that the map chose")
      "{sample} is recorded at {describe_key(pitch_of(recording))}, but mapped as {describe_key(root)}"
    }
  }
}

// offset_random is only blamed if the offset alone is no fault.
fn describe_late_start(playback: Playback, frames: Int) -> Text {
  if playback.offset >= frames {
    return "starts at frame {playback.offset}, but its last frame is {frames - 1}"
  }

  start = describe_latest_start(playback.latest_start())
  if playback.end is some(end) and end < frames {
    return "{start}, which isn't before the end at {end}"
  }

  "{start}, but its last frame is {frames - 1}"
}

fn describe_latest_start(frame: i128) -> Text { "can start at frame {frame} with offset_random" }

fn pitch_of(recording: Recording?) -> Midi {
  if recording is some(found) and found.pitch is some(pitch) { return pitch }
  panic("only a recording with a pitch has faults of pitch")
}

// The worst stretch is at one end of the fault's keys on which the region is heard.
fn describe_stretch(region: Region, area: Area, recorded: Midi) -> Text {
  heard = region.voice.audible_part(area) else panic("an overstretched region is heard")
  lowest = region.tuning.stretch(heard.keys.low, recorded)
  highest = region.tuning.stretch(heard.keys.high, recorded)
  worst = if lowest.abs() > highest.abs() { lowest } else { highest }
  distance =
    "{worst.abs().with_noun("semitone", "semitones")} {if worst < 0 { "below" } else { "above" }}"
  "reaches {distance} its {midi.key_name(recorded)}, and the limit is {region.tuning.max_stretch}"
}

fn describe_defect(defect: loops.Defect) -> Text {
  match defect {
    :not_whole(point) => "loops at \"{point}\", which isn't a whole frame number"
    :backward(start, end) => "loops from frame {start}, which isn't before the end at {end}"
    :before_recording(start) => "loops from frame {start}, but its first frame is 0"
    :past_recording(end, last_frame) => "loops to frame {end}, but its last frame is {last_frame}"
    :after_playback(end, last) => "loops to frame {end}, but playing ends at frame {last}"
    :before_playback(end, first) => "loops to frame {end}, but playing starts at frame {first}"
    :before_latest_start(end, latest) =>
      "loops to frame {end}, but playing {describe_latest_start(latest)}"
  }
}

fn describe_articulation(articulation: Articulation) -> Text {
  key = articulation.switch else return "before any switch"
  name = "switch {describe_key(key)}"
  if articulation.label.is_empty() { name } else { "{name} {articulation.label}" }
}

// The pedal and the takes are left out where they make no difference.
fn describe_zone(zone: Zone) -> Text {
  var text = describe_area(zone.area)
  if zone.takes != zones.every_take { text.add(", {describe_takes(zone.takes)}") }
  text
}

fn describe_area(area: Area) -> Text {
  var text =
    "{describe_keys(area.keys)}, velocity {numbers(area.velocities.low, area.velocities.high)}"
  if area.pedal != zones.full_span { text.add(", pedal {describe_pedal(area.pedal)}") }
  text
}

fn describe_key(key: Midi) -> Text { "{midi.key_name(key)} ({key})" }

fn describe_keys(keys: Span) -> Text {
  if keys.low == keys.high { return "key {describe_key(keys.low)}" }
  "keys {midi.key_name(keys.low)} to {midi.key_name(keys.high)} ({keys.low}-{keys.high})"
}

fn describe_pedal(pedal: Span) -> Text {
  match (pedal.low, pedal.high) {
    (0, 63) => "up"
    (64, 127) => "down"
    else => "at {numbers(pedal.low, pedal.high)}"
  }
}

fn describe_takes(takes: Takes) -> Text {
  noun = if takes.first == takes.last { "take" } else { "takes" }
  "{noun} {numbers(takes.first, takes.last)} of {takes.cycle}"
}

fn numbers(low: Int, high: Int) -> Text {
  if low == high { "{low}" } else { "{low}-{high}" }
}
