// One entry of a register, as its server sends it.
import json { Json }

pub type HoldingId = Text where not it.is_empty(), "can't be empty"
pub type Hectares = F64 where 0.0 <= it <= F64.max_value(), "can't be negative"

pub data Holding is Json {
  id: HoldingId,  // The two registers number their holdings separately.
  holder: Text? = none,
  hectares: Hectares? = none,
  parcels: List<Text> = [],
}
