// What each fault means. This mustn't call the functions that checks.stet judges regions by, or a
// slip in one of those would change both.
import ./articulations { Articulation }
import ./instruments { Instrument, Region }
import ./midi { Midi }
import ./recordings { Inventory }
import ./voices { Trigger }
import ./zones { Axis, Strike }

pub type Fault =
  | hole
  | hole_in_layer(Size)  // Without this, a layer of hammer noise would hide every missing string.
  | release_hole(Size)
  | overlap
  | missing_recording
  | nothing_to_play
  | bad_loop
  | overstretched
  | wrong_pitch
  | switch_clash

// Whether one strike in one articulation has the fault.
pub spec fn is_faulty(
  fault: Fault,
  instrument: Instrument,
  articulation: Articulation,
  inventory: Inventory,
  strike: Strike,
) -> Bool {
  regions = instrument.regions
  match fault {
    :hole => articulation.range.has(strike)
      and every region in regions { not starts_note(region, articulation, strike) }
    :hole_in_layer(layer) => is_note_expected(instrument, articulation, layer, strike)
      and (any region in regions { starts_note(region, articulation, strike) })
      and every region in regions {
        region.voice.layer != layer or not starts_note(region, articulation, strike)
      }
    :release_hole(layer) => is_within_layer(instrument, articulation, layer, :release, strike)
      and not plays_layer(regions, articulation, layer, :release, strike)
    :overlap => articulation.range.has(strike) and any region in regions {
      any other in regions {
        plays_in(region, articulation)
          and plays_in(other, articulation)
          and region.voice.doubles(other.voice, strike)
      }
    }
    :missing_recording => any region in regions {
      is_triggered(region, articulation, strike) and frames_of(region, inventory) == 0
    }
    :nothing_to_play => any region in regions {
      is_triggered(region, articulation, strike) and may_play_nothing(region, inventory)
    }
    :bad_loop => any region in regions {
      is_triggered(region, articulation, strike) and not loops_well(region, inventory)
    }
    :overstretched => articulation.range.has(strike) and any region in regions {
      is_heard(region, articulation, strike) and is_overstretched(region, inventory, strike.key)
    }
    :wrong_pitch => any region in regions {
      is_triggered(region, articulation, strike) and is_misrooted(region, inventory)
    }
    :switch_clash => is_clash(instrument, articulation, strike)
  }
}

pub spec fn plays_in(region: Region, articulation: Articulation) -> Bool {
  if region.switching.switch is some(key) { articulation.switch == key }
}

pub spec fn is_heard(region: Region, articulation: Articulation, strike: Strike) -> Bool {
  plays_in(region, articulation) and region.voice.sounds(strike)
}

pub spec fn starts_note(region: Region, articulation: Articulation, strike: Strike) -> Bool {
  region.voice.trigger == :attack and is_heard(region, articulation, strike)
}

spec fn is_triggered(region: Region, articulation: Articulation, strike: Strike) -> Bool {
  plays_in(region, articulation)
    and zones.playable.has(strike)
    and region.voice.is_triggered(strike)
}

pub spec fn is_clash(instrument: Instrument, articulation: Articulation, strike: Strike) -> Bool {
  zones.playable.has(strike)
    and articulations.is_switch(instrument.declarations(), strike.key)
    and any region in instrument.regions { is_heard(region, articulation, strike) }
}

pub spec fn is_note_expected(
  instrument: Instrument,
  articulation: Articulation,
  layer: Size,
  strike: Strike,
) -> Bool {
  if must_cover_range(instrument, layer) { return articulation.range.has(strike) }
  is_within_layer(instrument, articulation, layer, :attack, strike)
}

// The layer is whole, and has a region that isn't a release sample, in any articulation.
pub spec fn must_cover_range(instrument: Instrument, layer: Size) -> Bool {
  instrument.layers.get(layer) is some(declared)
    and (declared.check_whole == true or (declared.check_whole is none and declared.name == "main"))
    and any region in instrument.regions {
      region.voice.layer == layer and region.voice.trigger == :attack
    }
}

pub spec fn plays_layer(
  regions: [Region],
  articulation: Articulation,
  layer: Size,
  trigger: Trigger,
  strike: Strike,
) -> Bool {
  articulation.range.has(strike) and any region in regions {
    region.voice.layer == layer
      and region.voice.trigger == trigger
      and is_heard(region, articulation, strike)
  }
}

// On every axis, the layer plays somewhere at or below the strike, and somewhere at or above it.
pub spec fn is_within_layer(
  instrument: Instrument,
  articulation: Articulation,
  layer: Size,
  trigger: Trigger,
  strike: Strike,
) -> Bool {
  regions = instrument.regions
  every axis: Axis {
    (any below: Strike {
      plays_layer(regions, articulation, layer, trigger, below)
        and below.value(axis) <= strike.value(axis)
    })
      and any above: Strike {
        plays_layer(regions, articulation, layer, trigger, above)
          and above.value(axis) >= strike.value(axis)
      }
  }
}

spec fn frames_of(region: Region, inventory: Inventory) -> Int {
  if inventory.get(region.place) is some(recording) { recording.frames } else { 0 }
}

spec fn may_play_nothing(region: Region, inventory: Inventory) -> Bool {
  frames = frames_of(region, inventory)
  latest = region.playback.offset + region.playback.offset_random
  frames > 0 and (latest >= frames or (region.playback.end is some(end) and latest >= end))
}

spec fn loops_well(region: Region, inventory: Inventory) -> Bool {
  played = region.played_loop else return true
  recording = inventory.get(region.place) else return played.could_fit(region.playback)
  played.fits(recording.frames, region.playback)
}

pub spec fn is_overstretched(region: Region, inventory: Inventory, key: Midi) -> Bool {
  inventory.get(region.place) is some(recording)
    and recording.pitch is some(recorded)
    and region.tuning.is_too_far(key, recorded)
}

spec fn is_misrooted(region: Region, inventory: Inventory) -> Bool {
  inventory.get(region.place) is some(recording)
    and recording.pitch is some(recorded)
    and region.tuning.is_misrooted(recorded)
}

pub spec fn is_clean(instrument: Instrument, inventory: Inventory) -> Bool {
  every articulation in instrument.articulations {
    every fault: Fault {
      every strike: Strike {
        not is_faulty(fault, instrument, articulation, inventory, strike)
      }
    }
  }
}
