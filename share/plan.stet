// What the mason decides about a tower. A form shows the message that follows each `where`.
import ./stones { Ground, max_height, site_width }

pub const bell_width = 4

pub type TowerName = Text
  where not it.is_blank() and it.char_count() <= 60, "Enter a name of up to 60 characters."

pub type Height = Int where 2 <= it <= max_height, "Choose a height from 2 to 20 courses."
pub type BellLeft = Int where 0 <= it <= site_width - bell_width
pub type BellWeight = Int where 10 <= it <= 400, "Choose a weight from 10 to 400 cwt."
pub type Allowance = Int where 0 <= it <= 20, "Choose from 0 to 20 stones."

// `allowance` is the number of stones a day for a builder who hasn't been given their own.
pub data Plan {
  name: TowerName,
  ground: Ground,
  height: Height,
  bell_left: BellLeft,
  bell_weight: BellWeight,
  allowance: Allowance,
}

// This can't be a `where`, since a tower that an earlier release saved may be all water.
pub fn Plan.has_firm_ground(self) -> Bool {
  claim result == (any span in 0..site_width { @ground[span] })

  @ground.has(true)
}
