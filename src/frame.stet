// The sampling frame: the census unit's own list of every village, and the region that it's in.
import csv
import ./spelling { trimmed }

pub data Region { name: Text, villages: List<Text> }

pub fn village_codes(regions: [Region]) -> Set<Text> {
  Set.of(regions.flat_map(region => region.villages))
}

pub type FrameError = no_villages | repeated_header | repeated_village(code: Text)

pub FrameError is Shown {
  fn text(self) -> LogLine {
    match self {
      :no_villages => "it lists no villages"
      :repeated_header => "its header is repeated as a row"
      :repeated_village(code) => "the village {code} is listed twice"
    }
  }
}

type Cell = Text where not trimmed(it).is_empty(), "can't be blank"
data Row is csv.Csv { region: Cell, village: Cell }

// Reads CSV with the columns region and village, and returns the regions in order of name.
pub fn parse(text: Str) -> List<Region> {
  // No village is listed twice, in one region or in two.
  claim if succeeds {
    every region in result { region.villages.all_distinct(code => code) }
  }

  claim if succeeds {
    every i in 0..result.size {
      every j in 0..i {
        every code in result[i].villages { not result[j].villages.has(code) }
      }
    }
  }

  rows = csv.decode<Row>(text, ',', csv.RecordOptions { trim_cells: true })
  if rows.is_empty() { fail FrameError.no_villages }

  var codes = Set<Text>(), regions = Map<Text, Region>()
  for row in rows {
    invariant every _, region in regions {
      region.villages.all_distinct(code => code) and region.villages.all(code => codes.has(code))
    }

    invariant every name, region in regions {
      every other_name, other in regions {
        name == other_name or region.villages.all(code => not other.villages.has(code))
      }
    }

    // `trim_cells` only knows spaces and tabs.
    (region_name, village) = (trimmed(row.region), trimmed(row.village))
    if (region_name, village) is ("region", "village") | ("village", "region") {
      fail FrameError.repeated_header
    }

    if not codes.add(village) { fail FrameError.repeated_village(village) }
    edit region = regions.get_or_insert(region_name, Region { name: region_name, villages: [] })
    region.villages.push(village)
  }

  regions.values().sorted_by(region => region.name[..])
}
