// Slanted lines may cross between the steps of a carton's grid. So once the crossings are known,
// everything moves to a finer grid that has them too, and the blank and the drawing are on that.
import big { Integer }
import ./board as carving { Board }
import ./border { Place }
import ./clip { Clip }
import ./fraction { Fraction }
import ./grid { Grid }

// Each step of `coarse` is `scale` steps here.
pub type FineGrid { pub readonly coarse: Grid, pub readonly scale: Integer }
  claim @scale.value() > 0

// Returns the one with the least scale that has every corner of a border, and each end of a clip.
pub fn FineGrid.fitting(coarse: Grid, boards: [Board], clips: [Clip]) -> FineGrid {
  claim result.coarse == coarse

  var scale = Integer.from_int(1)
  for board in boards {
    :carved(loops) = board else continue
    for each_loop in loops {
      for stretch in each_loop.stretches { scale = scale_for(stretch.from, scale) }
    }
  }

  for clip in clips { scale = scale_for(clip.to(), scale_for(clip.from(), scale)) }

  FineGrid { coarse, scale }
}

// Returns the least multiple of `scale` that makes the place whole.
fn scale_for(place: Place, scale: Integer) -> Integer {
  claim if scale.value() > 0 { result.value() > 0 }

  common_multiple(common_multiple(scale, place.x), place.y)
}

fn common_multiple(scale: Integer, coordinate: Fraction) -> Integer {
  claim if scale.value() > 0 { result.value() > 0 }

  scale.mul(Fraction.ratio(scale, coordinate.denominator).denominator)
}

pub fn FineGrid.steps_per_mm(self) -> Integer { @coarse.steps(Fraction.whole(1)).mul(@scale) }
