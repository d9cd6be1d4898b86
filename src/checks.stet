// Finds the ranges that have each fault, and combines those of an instrument's articulations.
import ./articulations { Articulation }
import ./faults { Fault, is_clean, is_faulty, plays_layer }
import ./instruments { Instrument, Region }
import ./midi { Midi }
import ./recordings { Inventory }
import ./sweep { Patch }
import ./voices { Trigger, Voice }
import ./zones { Area, Axis, Span, Strike, Zone }

// `only_in` is none for a range that every articulation has.
pub data Finding { fault: Fault, patch: Patch, only_in: Articulation? }

// The ranges that have one kind of fault in one articulation.
data Search { articulation: Articulation, patches: List<Patch> }

fn kinds_in_report_order(instrument: Instrument) -> List<Fault> {
  claim every fault: Fault {
    result.has(fault)
      == not (fault is :hole_in_layer(layer) | :release_hole(layer)
        and layer >= instrument.layers.size)
  }

  var kinds: List<Fault> = [:hole]
  kinds.append(List.filled_by(instrument.layers.size, layer => Fault.hole_in_layer(layer)))
  kinds.append(List.filled_by(instrument.layers.size, layer => Fault.release_hole(layer)))
  kinds.extend([
    :overlap,
    :missing_recording,
    :nothing_to_play,
    :bad_loop,
    :overstretched,
    :wrong_pitch,
    :switch_clash,
  ])
  kinds
}

spec fn is_found(
  findings: [Finding],
  fault: Fault,
  articulation: Articulation,
  strike: Strike,
) -> Bool {
  any finding in findings {
    finding.fault == fault and finding.applies_in(articulation) and finding.patch.zone.has(strike)
  }
}

// Returns the faults in the order that they're reported.
pub fn all_findings(instrument: Instrument, inventory: Inventory) -> List<Finding> {
  // Every kind of fault is searched for, in every layer of every articulation.
  claim if succeeds {
    every articulation in instrument.articulations {
      every fault: Fault {
        every strike: Strike {
          is_found(result, fault, articulation, strike)
            == is_faulty(fault, instrument, articulation, inventory, strike)
        }
      }
    }
  }

  claim if succeeds { result.is_empty() == is_clean(instrument, inventory) }

  var findings = List<Finding>()
  kinds = kinds_in_report_order(instrument)
  for at, fault in kinds {
    invariant every finding in findings {
      if finding.only_in is some(only) { instrument.articulations.has(only) }
    }

    invariant every articulation in instrument.articulations {
      every kind: Fault {
        every strike: Strike {
          is_found(findings, kind, articulation, strike)
            == (kinds[..at].has(kind)
              and is_faulty(kind, instrument, articulation, inventory, strike))
        }
      }
    }

    findings.append(findings_of_kind(fault, instrument, inventory))
  }

  // No range is empty.
  prove if findings.first() is some(first) {
    is_found(
      findings,
      first.fault,
      first.only_in else instrument.articulations[0],
      first.patch.zone.area.lowest_strike(first.patch.zone.takes.first),
    )
  }

  findings
}

// Looks for one kind of fault in each articulation.
fn findings_of_kind(fault: Fault, instrument: Instrument, inventory: Inventory) -> List<Finding> {
  claim if succeeds {
    every finding in result {
      finding.fault == fault
        and if finding.only_in is some(only) { instrument.articulations.has(only) }
    }
  }

  claim if succeeds {
    every articulation in instrument.articulations {
      every strike: Strike {
        is_found(result, fault, articulation, strike)
          == is_faulty(fault, instrument, articulation, inventory, strike)
      }
    }
  }

  var searches = List<Search>()
  for at, articulation in instrument.articulations {
    invariant searches.size == at
    invariant every done, search in searches {
      search.articulation == instrument.articulations[done] and every strike: Strike {
        sweep.covers(search.patches, strike)
          == is_faulty(fault, instrument, search.articulation, inventory, strike)
      }
    }

    patches = ranges_in_articulation(fault, instrument, articulation, inventory)
      .sorted_by(patch => position(patch.zone))
    searches.push(Search { articulation, patches })
  }

  combine(fault, searches)
}

spec fn Search.has(self, zone: Zone) -> Bool {
  any patch in @patches { patch.zone == zone }
}

spec fn Finding.applies_in(self, articulation: Articulation) -> Bool {
  @only_in is none or @only_in == articulation
}

// A range that every articulation has comes first, and just once, with the regions blamed in any.
fn combine(fault: Fault, searches: [Search]) -> List<Finding> {
  // No range is lost.
  claim every search in searches {
    every patch in search.patches {
      any finding in result {
        finding.patch.zone == patch.zone and finding.applies_in(search.articulation)
      }
    }
  }

  // None is said to be in an articulation that doesn't have it.
  claim every finding in result {
    finding.fault == fault and match finding.only_in {
      none => every search in searches { search.has(finding.patch.zone) }
      some(only) => any search in searches {
        search.articulation == only and search.has(finding.patch.zone)
      }
    }
  }

  common = common_zones(searches)
  var blamed = Map<Zone, Set<Size>>(), own = List<Finding>()
  for search in searches {
    for patch in search.patches {
      if common.has(patch.zone) {
        blamed.get_or_insert(patch.zone, Set()).add_all(patch.regions)
      } else {
        own.push(Finding { fault, patch, only_in: search.articulation })
      }
    }
  }

  blamed.map((zone, regions) => Finding { fault, patch: Patch { zone, regions }, only_in: none })
    + own
}

fn common_zones(searches: [Search]) -> Set<Zone> {
  claim every zone: Zone {
    result.has(zone) == (searches.size > 0 and every search in searches { search.has(zone) })
  }

  found = searches.map(search => Set.of(search.patches.map(patch => patch.zone)))
  first = found.first() else return Set()
  first.filter(zone => found.all(others => others.has(zone)))
}

fn position(zone: Zone) -> (Int, Int, Int, Int) {
  (zone.area.keys.low, zone.area.velocities.low, zone.area.pedal.low, zone.takes.first)
}

fn ranges_in_articulation(
  fault: Fault,
  instrument: Instrument,
  articulation: Articulation,
  inventory: Inventory,
) -> List<Patch> {
  // The ranges hold every faulty strike, and no other.
  claim if succeeds {
    every strike: Strike {
      sweep.covers(result, strike) == is_faulty(fault, instrument, articulation, inventory, strike)
    }
  }

  match fault {
    :hole => sweep.find(:silent, notes(instrument, articulation), articulation.range)
    :hole_in_layer(layer) => {
      area = area_to_cover(instrument, articulation, layer) else return []
      sweep.find(:lacks_layer(layer), notes(instrument, articulation), area)
    }
    :release_hole(layer) => {
      area = layer_extent(instrument, articulation, layer, :release) else return []
      releases = all_voices(instrument, articulation)
        .filter(voice => voice.layer == layer and voice.trigger == :release)
      sweep.find(:silent, releases, area)
    }
    :overlap => sweep.find(:doubled, all_voices(instrument, articulation), articulation.range)
    :missing_recording =>
      ranges_of_broken_regions(instrument, articulation, region => is_missing(region, inventory))
    :nothing_to_play => ranges_of_broken_regions(
      instrument,
      articulation,
      region => starts_too_late(region, inventory),
    )
    :bad_loop =>
      ranges_of_broken_regions(instrument, articulation, region => has_bad_loop(region, inventory))
    :overstretched => {
      stretched = instrument.regions.flat_map(region => {
        if articulation.has(region) { overstretched_parts(region, inventory) } else { [] }
      })

      sweep.find(:sounding, stretched, articulation.range)
    }
    :wrong_pitch => ranges_of_broken_regions(
      instrument,
      articulation,
      region => has_wrong_pitch(region, inventory),
    )
    :switch_clash => ranges_of_clashes(instrument, articulation)
  }
}

fn all_voices(instrument: Instrument, articulation: Articulation) -> List<Voice> {
  instrument.regions.filter_map(region => if articulation.has(region) {
    region.voice
  } else {
    none
  })
}

fn notes(instrument: Instrument, articulation: Articulation) -> List<Voice> {
  all_voices(instrument, articulation).filter(voice => voice.trigger == :attack)
}

// A layer that isn't whole may cover just part of the declared range, as resonance does with the
// pedal down.
fn area_to_cover(instrument: Instrument, articulation: Articulation, layer: Size) -> Area? {
  claim every strike: Strike {
    (result is some(area) and area.has(strike))
      == faults.is_note_expected(instrument, articulation, layer, strike)
  }

  has_notes = instrument.regions.any(
    region => region.voice.layer == layer and region.voice.trigger == :attack
  )
  if has_notes and instrument.layers[layer].is_whole() { return articulation.range }
  layer_extent(instrument, articulation, layer, :attack)
}

// The smallest area that holds all that's heard in the declared range of the layer's notes, or of
// its release samples.
fn layer_extent(
  instrument: Instrument,
  articulation: Articulation,
  layer: Size,
  trigger: Trigger,
) -> Area? {
  claim every strike: Strike {
    (result is some(area) and area.has(strike))
      == faults.is_within_layer(instrument, articulation, layer, trigger, strike)
  } by {
    prove strike.value(:key) == strike.key
    prove strike.value(:velocity) == strike.velocity
    prove strike.value(:pedal) == strike.pedal
  }

  spec regions = instrument.regions
  var extent: Area? = none
  for at, region in instrument.regions {
    invariant every strike: Strike {
      if plays_layer(regions[..at], articulation, layer, trigger, strike) {
        extent is some(area) and area.has(strike)
      }
    }

    invariant every axis: Axis {
      if extent is some(area) {
        (any strike: Strike {
          plays_layer(regions, articulation, layer, trigger, strike)
            and strike.value(axis) == area.span(axis).low
        })
          and any strike: Strike {
            plays_layer(regions, articulation, layer, trigger, strike)
              and strike.value(axis) == area.span(axis).high
          }
      }
    }

    if not articulation.has(region) { continue }
    if region.voice.layer != layer or region.voice.trigger != trigger { continue }
    part = region.voice.audible_part(articulation.range) else continue
    prove plays_layer(
      regions,
      articulation,
      layer,
      trigger,
      part.lowest_strike(region.voice.takes.first),
    )
    prove plays_layer(
      regions,
      articulation,
      layer,
      trigger,
      part.highest_strike(region.voice.takes.first),
    )
    extent = part.hull(extent else part)
  }

  extent
}

// A broken region is a fault wherever it's triggered, even outside the declared range.
fn ranges_of_broken_regions(
  instrument: Instrument,
  articulation: Articulation,
  is_broken: fn(Region) -> Bool,
) -> List<Patch> {
  broken = instrument.regions.filter(region => articulation.has(region) and is_broken(region))
  sweep.find(:sounding, broken.map(region => region.voice.without_fades()), zones.playable)
}

// A recording with no frames is as silent as one that isn't there.
fn is_missing(region: Region, inventory: Inventory) -> Bool {
  recording = inventory.get(region.place) else return true
  recording.frames == 0
}

fn starts_too_late(region: Region, inventory: Inventory) -> Bool {
  recording = inventory.get(region.place) else return false
  too_late = min(recording.frames, region.playback.end else recording.frames)
  not is_missing(region, inventory) and region.playback.latest_start() >= too_late
}

fn has_bad_loop(region: Region, inventory: Inventory) -> Bool {
  claim if region.played_loop is some(played) and inventory.get(region.place) is some(recording) {
    result == not played.fits(recording.frames, region.playback)
  }

  played = region.played_loop else return false
  played.defect(inventory.get(region.place)?.frames, region.playback) is not none
}

// Returns the region's voice, narrowed to each run of overstretched keys.
fn overstretched_parts(region: Region, inventory: Inventory) -> List<Voice> {
  claim every strike: Strike {
    (any part in result { part.sounds(strike) })
      == (region.voice.sounds(strike) and faults.is_overstretched(region, inventory, strike.key))
  }

  recorded = inventory.pitch(region.place) else return []
  voice = region.voice
  runs = region.tuning.overstretched_runs(voice.keys.span, recorded)
  runs.map(span => voice.on_keys(span))
}

fn ranges_of_clashes(instrument: Instrument, articulation: Articulation) -> List<Patch> {
  claim if succeeds {
    every strike: Strike {
      sweep.covers(result, strike) == faults.is_clash(instrument, articulation, strike)
    }
  }

  switches = instrument.articulations.filter_map(other => other.switch)
  prove every key: Midi {
    switches.has(key) == articulations.is_switch(instrument.declarations(), key)
  }

  clashing = all_voices(instrument, articulation).flat_map(voice => parts_on(switches, voice))
  sweep.find(:sounding, clashing, zones.playable)
}

// Returns the voice, narrowed to each of these keys that it has.
fn parts_on(keys: [Midi], voice: Voice) -> List<Voice> {
  claim every strike: Strike {
    (any part in result { part.sounds(strike) }) == (voice.sounds(strike) and keys.has(strike.key))
  }

  keys
    .filter(key => voice.keys.span.has(key))
    .map(key => voice.on_keys(Span { low: key, high: key }))
}

fn has_wrong_pitch(region: Region, inventory: Inventory) -> Bool {
  inventory.pitch(region.place) is some(recorded)
    and region.tuning.mistaken_root(recorded) is not none
}
