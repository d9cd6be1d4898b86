// What an engineer can rely on, proved from what each fault means. None of this is ever run.
import ./articulations { Articulation }
import ./faults {
  Fault, is_clean, is_faulty, is_heard, must_cover_range, plays_in, plays_layer, starts_note,
}
import ./instruments { Instrument, Region }
import ./loops { Loop, Playback }
import ./midi { Midi }
import ./recordings { Inventory }
import ./zones { Area, Axis, Strike }

// Playing doesn't stop before the loop has come around.
spec fn comes_around(played: Loop, playback: Playback) -> Bool {
  not (playback.end is some(end) and played.first_point() is :frame(first) and end <= first)
    and not (playback.end is some(end) and played.end is some(:frame(last)) and end < last)
}

// Every note has frames to play, and doesn't start after its loop, from `offset` itself to as late
// as offset_random allows.
spec fn always_starts_in_time(region: Region, frames: Int) -> Bool {
  every further in 0..=region.playback.offset_random {
    start = region.playback.offset + further
    start < frames
      and (if region.playback.end is some(end) { start < end })
      and if region.played_loop?.end is some(:frame(last)) { start <= last }
  }
}

// What an engineer relies on in each articulation of a map that's called clean, said without the
// kinds of fault.
pub proof fn a_clean_map_plays_well(
  instrument: Instrument,
  articulation: Articulation,
  inventory: Inventory,
) {
  require is_clean(instrument, inventory), instrument.articulations.has(articulation)

  // Every strike in the declared range is heard.
  claim every strike: Strike {
    if articulation.range.has(strike) {
      any region in instrument.regions {
        region.voice.trigger == :attack and is_heard(region, articulation, strike)
      }
    }
  } by {
    prove not is_faulty(:hole, instrument, articulation, inventory, strike)
  }

  // So is every whole layer that has notes, on each of those strikes.
  claim every layer: Size {
    every strike: Strike {
      if must_cover_range(instrument, layer) and articulation.range.has(strike) {
        any region in instrument.regions {
          region.voice.layer == layer and starts_note(region, articulation, strike)
        }
      }
    }
  } by {
    prove not is_faulty(:hole_in_layer(layer), instrument, articulation, inventory, strike)
  }

  // Every region has frames to play and a loop that stays inside them, wherever it's mapped.
  // Playing neither stops before the loop has come around, nor starts after it. That's so wherever
  // offset_random starts a note.
  claim every region in instrument.regions {
    not plays_in(region, articulation)
      or (inventory.get(region.place) is some(recording)
        and always_starts_in_time(region, recording.frames)
        and if region.played_loop is some(played) {
          played.fits(recording.frames, region.playback) and comes_around(played, region.playback)
        })
  } by {
    spec voice = region.voice
    spec strike = Strike {
      key: voice.keys.span.high,
      velocity: voice.velocities.span.high,
      pedal: voice.pedal.span.high,
      turn: voice.takes.first,
    }

    prove not is_faulty(:missing_recording, instrument, articulation, inventory, strike)
    prove not is_faulty(:nothing_to_play, instrument, articulation, inventory, strike)
    prove not is_faulty(:bad_loop, instrument, articulation, inventory, strike)
  }

  // Of the regions in one layer that have no fades, a strike never starts two.
  claim every strike: Strike {
    every at, one in instrument.regions {
      every other in instrument.regions[..at] {
        if articulation.range.has(strike)
            and plays_in(one, articulation)
            and plays_in(other, articulation)
            and (one.voice.layer, one.voice.trigger) == (other.voice.layer, other.voice.trigger)
            and one.voice == one.voice.without_fades()
            and other.voice == other.voice.without_fades() {
          not (one.voice.is_triggered(strike) and other.voice.is_triggered(strike))
        }
      }
    }
  } by {
    prove not is_faulty(:overlap, instrument, articulation, inventory, strike)
  }
}

// Every region plays in some articulation, so what's proved of each articulation covers them all.
pub proof fn no_region_goes_unchecked(instrument: Instrument) {
  claim every region in instrument.regions {
    any articulation in instrument.articulations { plays_in(region, articulation) }
  }
}

// Between two strikes that have a layer's release samples, none lacks one, on any take.
pub proof fn a_clean_map_skips_no_release(
  instrument: Instrument,
  articulation: Articulation,
  inventory: Inventory,
  layer: Size,
  low: Strike,
  strike: Strike,
  high: Strike,
) {
  require is_clean(instrument, inventory), instrument.articulations.has(articulation)
  require plays_layer(instrument.regions, articulation, layer, :release, low),
    plays_layer(instrument.regions, articulation, layer, :release, high)
  require every axis: Axis { low.value(axis) <= strike.value(axis) <= high.value(axis) }
  claim plays_layer(instrument.regions, articulation, layer, :release, strike)

  prove not is_faulty(:release_hole(layer), instrument, articulation, inventory, strike)
}

// `chosen` is the switch that was last pressed, even one that has no regions, or else the map's
// default, if it has one. This doesn't rely on the list of articulations, so none can have been
// left out of it.
pub proof fn a_clean_map_is_never_silent(
  instrument: Instrument,
  inventory: Inventory,
  chosen: Midi?,
  range: Area,
  strike: Strike,
) {
  require is_clean(instrument, inventory)
  require articulations.is_switch(instrument.declarations(), chosen)
    or every given in instrument.declarations() {
      given.switching.default is none or given.switching.default == chosen
    }

  require articulations.is_declared(range, chosen, instrument.declarations(), instrument.range),
    range.has(strike)
  claim any region in instrument.regions {
    (region.switching.switch is none or region.switching.switch == chosen)
      and region.voice.trigger == :attack
      and region.voice.sounds(strike)
  }

  prove every articulation in instrument.articulations {
    not is_faulty(:hole, instrument, articulation, inventory, strike)
  }
}

// Regions of different switches never overlap, and never fill each other's holes.
pub proof fn switches_are_kept_apart(
  instrument: Instrument,
  articulation: Articulation,
  inventory: Inventory,
  strike: Strike,
) {
  spec regions = instrument.regions

  // If the regions that share a strike all have different switches, there's no overlap.
  claim if every at, one in regions {
    every other in regions[..at] {
      if one.voice.sounds(strike) and other.voice.sounds(strike) {
        one.switching.switch is some(key)
          and other.switching.switch is some(theirs)
          and key != theirs
      }
    }
  } {
    not is_faulty(:overlap, instrument, articulation, inventory, strike)
  }

  // A declared strike on which only other switches' regions are heard is a hole.
  claim if articulation.range.has(strike) and every region in regions {
    if region.voice.sounds(strike) {
      region.switching.switch is some(key) and key != articulation.switch
    }
  } {
    is_faulty(:hole, instrument, articulation, inventory, strike)
  }
}

// Of the three humanizing settings, a region only keeps offset_random.
spec fn without_humanizing(region: Region) -> Region {
  Region { ..region, playback: Playback { ..region.playback, offset_random: 0 } }
}

pub proof fn humanizing_hides_no_fault(
  plain: Instrument,
  humanized: Instrument,
  fault: Fault,
  articulation: Articulation,
  inventory: Inventory,
  strike: Strike,
) {
  require plain.layers == humanized.layers, plain.declarations() == humanized.declarations()
  require plain.regions == humanized.regions.map(region => without_humanizing(region))
  claim if is_faulty(fault, plain, articulation, inventory, strike) {
    is_faulty(fault, humanized, articulation, inventory, strike)
  }
}
