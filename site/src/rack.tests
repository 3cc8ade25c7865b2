import shading { direction }
import ./fender { Splat }
import ./grain { Grain }
import ./run { Ending }
import ./tooth { Tooth }

// A record's figures are made from whole numbers, since a ride gives none that's infinite.
data Drawn {
  ending: Ending,
  steps: u32,
  share: u16,
  tooth: Tooth,
  grains: List<Grain>,
  is_mine: Bool,
  has_mixed_teeth: Bool,
  dabs: u16,
}

fn Drawn.record(self) -> Record {
  Record {
    ending: @ending,
    seconds: F32(@steps) / 60,
    share: F32(@share) / 65_535,
    tooth: @tooth,
    spatter: @grains.map(grain => Splat { at: direction(F32(grain.mark)) * 60, grain }),
    is_mine: @is_mine,
    has_mixed_teeth: @has_mixed_teeth,
    dabs: @dabs,
  }
}

test "a rack reads back just as it was saved" (runs: List<Drawn>) {
  var rack = Rack()
  for drawn in runs {
    rack.add(drawn.record())
    expect Rack.read(json.encode(rack)) == rack
  }
}
