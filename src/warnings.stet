// Decides what a survey has to warn of, and words it. The report, `review` and the exit code all go
// by this one list.
import ./decisions { Ids }
import ./estimate { Basis, Warning, min_links, min_overlap_percent }
import ./linkage { Located }
import ./survey { Survey }

// A register may answer a code that it doesn't know with an empty list. Beside a list this long,
// that's likelier than chance.
const long_list = 10

pub fn warnings(surveys: [Survey]) -> List<Text> {
  // Each region without an estimate has a warning that says why, whatever the reason is.
  claim every region in surveys {
    if region.outcome() is :withheld(warning) { result.has(region_warning(region, warning)) }
  }

  // So has each village that doesn't count.
  claim every region in surveys {
    every village in region.drawn {
      if village.finding is :left_out(reasons, _) {
        result.has(village_warning(region, village.code, reasons))
      }
    }
  }

  // So has each village that counts with one list empty, and 10 holdings or more on the other.
  claim every region in surveys {
    every village in region.drawn {
      if village.finding is :counted(found) {
        (land, subsidy) = (found.land.size, found.subsidy.size)
        if land == 0 and subsidy >= 10 {
          result.has(empty_list_warning(region, village.code, "land", subsidy))
        } else if subsidy == 0 and land >= 10 {
          result.has(empty_list_warning(region, village.code, "subsidy", land))
        } else {
          true
        }
      }
    }
  }

  // So has each decision that wasn't applied.
  claim every region in surveys {
    every warning in decision_warnings(region) { result.has(warning) }
  }

  // There are no others.
  claim result.is_empty() == every region in surveys { region.is_sound() }

  var lines = List<Text>()
  for region in surveys {
    if region.outcome() is :withheld(warning) { lines.push(region_warning(region, warning)) }

    for village in region.drawn {
      match village.finding {
        :left_out(reasons, _) => lines.push(village_warning(region, village.code, reasons))
        :counted(found) => {
          (land, subsidy) = (found.land.size, found.subsidy.size)
          if min(land, subsidy) > 0 or max(land, subsidy) < long_list { continue }
          empty = if land == 0 { "land" } else { "subsidy" }
          lines.push(empty_list_warning(region, village.code, empty, max(land, subsidy)))
        }
      }
    }

    lines.append(decision_warnings(region))
  }

  lines
}

fn decision_warnings(region: Survey) -> List<Text> {
  claim every village in region.drawn {
    every one in village.finding.as_read().located {
      one.is_applied() or result.has(decision_warning(region, village.code, one.ids, unread(one)))
    }
  }

  claim every village in region.undrawn {
    every ids, _ in village.verdicts.by_pair {
      result.has(decision_warning(region, village.code, ids, not_drawn))
    }
  }

  claim result.is_empty() == region.has_applied_all()

  var lines = List<Text>()
  for village in region.drawn {
    for one in village.finding.as_read().located {
      if one.is_applied() { continue }
      lines.push(decision_warning(region, village.code, one.ids, unread(one)))
    }
  }

  for village in region.undrawn {
    for ids, _ in village.verdicts.by_pair {
      lines.push(decision_warning(region, village.code, ids, not_drawn))
    }
  }

  lines
}

const not_drawn = "the village wasn't drawn"

fn unread(decision: Located) -> Str {
  match (decision.land, decision.subsidy) {
    (none, none) => "neither holding was read"
    (none, _) => "the land holding wasn't read"
    else => "the subsidy holding wasn't read"
  }
}

fn decision_warning(region: Survey, code: Str, ids: Ids, reason: Str) -> Text {
  "The decision on {ids.land} and {ids.subsidy} of village {code} in {region.region} changes "
    + "nothing ({reason})."
}

fn region_warning(region: Survey, warning: Warning) -> Text {
  "{region.region} has no estimate: {explain(warning, region.basis())}."
}

fn village_warning(region: Survey, code: Str, reasons: [Text]) -> Text {
  "Village {code} in {region.region} doesn't count ({reasons.join("; ")})."
}

fn empty_list_warning(region: Survey, code: Str, register: Str, other_size: Size) -> Text {
  "Village {code} in {region.region} counts, but its list in the {register} register is empty, "
    + "and the other has {other_size.with_commas()} holdings."
}

fn explain(warning: Warning, basis: Basis) -> Text {
  match warning {
    :no_village_counts => "no village had both its lists read completely"
    :too_little_overlap => {
      found = "{basis.tally.both} of the shorter list's {basis.tally.shorter_list()} linked"
      "too little overlap ({found}; it takes {min_links}, and {min_overlap_percent}%)"
    }
    :below_farms_seen => "it would be below the farms seen, with those in villages that don't count"
  }
}
