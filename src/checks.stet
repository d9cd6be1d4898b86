// Finds an instrument's faults.
import ./instruments { Instrument }
import ./sweep { Patch }
import ./zones { Strike }

pub type Fault = hole | overlap

// Every kind of fault to look for, in the order that they're reported.
pub fn faults() -> List<Fault> { [:hole, :overlap] }

// What each fault means, for one strike.
spec fn is_faulty(fault: Fault, instrument: Instrument, strike: Strike) -> Bool {
  regions = instrument.regions
  match fault {
    :hole => instrument.range.has(strike) and every region in regions {
      not (region.voice.trigger == :attack and region.voice.sounds(strike))
    }
    :overlap => instrument.range.has(strike) and any region in regions {
      any other in regions { region.voice.doubles(other.voice, strike) }
    }
  }
}

pub fn find(fault: Fault, instrument: Instrument) -> List<Patch> {
  // The ranges hold every faulty strike, and no other.
  claim if succeeds {
    every strike: Strike {
      sweep.covers(result, strike) == is_faulty(fault, instrument, strike)
    }
  }

  voices = instrument.regions.map(region => region.voice)
  match fault {
    :hole => sweep.find(:silent, voices.filter(voice => voice.trigger == :attack), instrument.range)
    :overlap => sweep.find(:doubled, voices, instrument.range)
  }
}
