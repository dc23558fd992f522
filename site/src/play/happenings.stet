// What the street tells the captions, the sounds and the dares about.
import ../rules/grid { Cell }
import ../rules/jets { Jet }
import ../rules/slab { Slab }
import ./crowd { Crossing }
import ./walker { Passerby }

// Why a push, a call or a held broom did nothing.
pub type Refusal =
  | out_of_line
  | blocked_by_cart
  | blocked_by_person
  | too_busy
  | firm_already
  | no_sand_in_reach

pub type Happening =
  | knocked(cell: Cell, speed: F64)
  | stood_firm
  | ran_dry
  | squirted(Jet)
  | slid(before: Slab, after: Slab)
  | brushed(grains_so_far: Int, after: Slab)
  | called(Passerby)
  | refused(Refusal)
  | soaked(who: Passerby, is_by_boot: Bool)
  | crossed(Crossing)
  | soaked_pigeon
  | squeaked_duck
