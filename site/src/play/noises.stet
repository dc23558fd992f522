// What each happening sounds like. There are no recordings, only tones and filtered hiss.
import ./happenings { Happening }

pub type Voice = tone | hiss

// The pitch glides between two frequencies while the sound dies away.
pub data Noise { voice: Voice, from: F64, to: F64, seconds: F64, volume: F64, delay: F64 = 0.0 }

fn tone(from: F64, to: F64, seconds: F64, volume: F64, delay: F64 = 0.0) -> Noise {
  Noise { voice: :tone, from, to, seconds, volume, delay }
}

fn hiss(from: F64, to: F64, seconds: F64, volume: F64, delay: F64 = 0.0) -> Noise {
  Noise { voice: :hiss, from, to, seconds, volume, delay }
}

pub const chime = [tone(784.0, 784.0, 0.5, 0.12), tone(1175.0, 1175.0, 0.8, 0.12, delay: 0.12)]

pub fn of(happening: Happening) -> List<Noise> {
  match happening {
    :knocked(cell, speed) => knock(cell, min(speed / 1400.0, 1.0))
    :stood_firm | :ran_dry => [tone(120.0, 55.0, 0.12, 0.35)]
    :squirted(jet) => squirt(F64(jet.outlet.cell()), min(F64(jet.drops) / 30.0, 1.0))
    :slid(_, _) => [hiss(330.0, 210.0, 0.6, 0.9), tone(150.0, 70.0, 0.12, 0.4, delay: 0.3)]
    :brushed(_, _) => [hiss(2600.0, 1700.0, 0.07, 0.25)]
    :refused(_) => [tone(170.0, 150.0, 0.15, 0.2)]
    :called(_) => [tone(900.0, 1500.0, 0.14, 0.1), tone(1500.0, 1000.0, 0.2, 0.1, delay: 0.14)]
    :soaked(who, _) => yelp(36000.0 / F64(who.kilograms))
    :crossed(_) => []
    :soaked_pigeon => List.filled_by(7, i => hiss(900.0, 500.0, 0.08, 0.6, delay: F64(i) * 0.1))
    :squeaked_duck => [
      tone(1100.0, 1900.0, 0.2, 0.2),
      tone(1700.0, 1000.0, 0.25, 0.15, delay: 0.14),
    ]
  }
}

// Each slab has a note of its own. The last small bounces are too quiet to be worth playing.
fn knock(cell: Int, force: F64) -> List<Noise> {
  if force < 0.08 { return [] }
  pitch = 170.0 + 9.0 * F64(cell * 5 % 13)
  [tone(pitch, pitch * 0.55, 0.13, 0.5 * force), hiss(pitch * 7.0, pitch * 5.0, 0.05, 0.6 * force)]
}

fn yelp(pitch: F64) -> List<Noise> {
  [tone(pitch, pitch * 1.6, 0.1, 0.2), tone(pitch * 1.6, pitch * 0.8, 0.3, 0.2, delay: 0.08)]
}

// A gulp, a hiss, and then the drops coming down.
fn squirt(place: F64, force: F64) -> List<Noise> {
  drips = List.filled_by(4, i => {
    pitch = 1100.0 + 400.0 * (place + F64(i) * 2.3).sin()
    tone(pitch, pitch * 1.7, 0.06, 0.05 * force, delay: 0.7 + F64(i) * 0.11 + place * 0.004)
  })

  gulp = tone(220.0 + 6.0 * place, 760.0, 0.14, 0.16 * force)
  drips + [gulp, hiss(1800.0 + 40.0 * place, 5200.0, 0.7, 0.3 * force)]
}
