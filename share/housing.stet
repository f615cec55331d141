// What makes homes alike, and the groups that an organizer sorts them into.
import time { Date }

// With only two homes, each could work out the other's use from their middle.
pub const least_homes = 3

pub table HomeType | label: Str {
  apartment        | "Apartment"
  townhouse        | "Townhouse"
  duplex           | "Duplex"
  detached         | "Detached house"
  mobile           | "Mobile home"
}

pub table Heating | label: Str {
  gas             | "Gas"
  heat_pump       | "Heat pump"
  electric        | "Electric heaters"
  oil             | "Oil or propane"
  wood            | "Wood"
  district        | "District heat"
}

pub type Name = Text
  where not it.is_blank() and it.char_count() <= 60, "Enter a name of up to 60 characters."

// `since` is when the home became like this, if its type or its heating was once different.
pub data HomeDetails { name: Name, home_type: HomeType, heating: Heating, since: Date? = none }

pub type HomeTypes = List<HomeType>
  where 1 <= it.size <= HomeType.all.size, "Choose at least one type of home."

pub type Heatings = List<Heating>
  where 1 <= it.size <= Heating.all.size, "Choose at least one kind of heating."

// A group can take several types and several kinds of heating, so that a small club can still find
// enough homes to compare.
pub data GroupDetails { name: Name, home_types: HomeTypes, heatings: Heatings }

pub fn GroupDetails.takes(self, home: HomeDetails) -> Bool {
  claim result
    == ((any it in @home_types { it == home.home_type })
      and (any it in @heatings { it == home.heating }))

  @home_types.has(home.home_type) and @heatings.has(home.heating)
}
