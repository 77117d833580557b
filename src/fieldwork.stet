// Carries out the survey: draws each region's villages, fetches both their lists and links them.
import tasks
import ./decisions { Decisions, Verdicts }
import ./failure { Failure }
import ./frame { Region }
import ./register { Register }
import ./sample { SampleSize }
import ./survey { Survey, Undrawn, Village }

// Each register gets no more than this many calls at a time.
const villages_at_once = 4

// Surveys each region's sample, at the registers that the settings name.
pub fn survey_all(
  regions: [Region],
  seed: Str,
  size: SampleSize,
  decisions: Decisions?,
) -> List<Survey> {
  (land, subsidy) = register.land_and_subsidy() catch e { fail Failure.bad_input("{e}") }
  regions.map(region => survey_region(region, seed, size, decisions, land, subsidy))
}

pub fn survey_region(
  region: Region,
  seed: Str,
  size: SampleSize,
  decisions: Decisions?,
  land: Register,
  subsidy: Register,
) -> Survey {
  // Each village that was drawn is in the survey, whether or not it could be read.
  claim result.drawn.map(village => village.code) == sample.draw(region.villages, seed, size)
  claim result.region == region.name and result.all_villages == region.villages.size

  // What's said of a village comes from the two registers' answers, and the clerks', about that
  // village.
  claim every village in result.drawn {
    any Register.fetch(first, asked) returned owners {
      any Register.fetch(second, asked_too) returned paid {
        identical(first, land)
          and identical(second, subsidy)
          and asked == village.code
          and asked_too == village.code
          and identical(
            village.finding,
            survey.examine(owners, paid, verdicts_for(village.code, decisions)),
          )
      }
    }
  }

  // No other village's decisions are lost.
  claim every code in region.villages {
    if decisions?.by_village.get(code) is some(given) {
      result.drawn.any(village => village.code == code)
        or result.undrawn.any(
          village => village.code == code and identical(village.verdicts, given)
        )
    }
  }

  codes = sample.draw(region.villages, seed, size)
  lists = tasks.map(codes, max_tasks: villages_at_once, code => {
    tasks.all(() => land.fetch(code), () => subsidy.fetch(code))
  })

  // Linking waits until the calls are over, since a large village could make them time out.
  drawn = List.filled_by(codes.size, i => {
    finding = survey.examine(lists[i].0, lists[i].1, verdicts_for(codes[i], decisions))
    Village { code: codes[i], finding }
  })

  in_sample = Set.of(codes)
  undrawn = region.villages.filter_map(code => {
    given = try decisions?.by_village.get(code)
    if in_sample.has(code) { none } else { Undrawn { code, verdicts: given } }
  })

  Survey { region: region.name, all_villages: region.villages.size, drawn, undrawn }
}

fn verdicts_for(code: Str, decisions: Decisions?) -> Verdicts {
  decisions?.by_village.get(code) else Verdicts()
}
