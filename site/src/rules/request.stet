// An owner's request as the officer is entering it, which may not make a vacancy yet.
import time
import ./calendar { RecordedDay, date_of, first_recorded_day, last_recorded_day, recorded_day }
import ./trade { Paper, Rank, VesselType }
import ./vacancy { ContractMonths, LookBack, MarginMonths, SeaMonths, Vacancy }

// A field is none while it's blank or doesn't read.
pub data Request {
  ship: Text,
  rank: Rank,
  vessel_type: VesselType,
  joining: time.Date?,
  months: ContractMonths,
  margin: MarginMonths,
  papers: List<Paper>,
  similar_types: List<VesselType>,
  look_back: LookBack,
  months_in_rank: SeaMonths?,
  months_on_type: SeaMonths?,
  months_in_rank_on_type: SeaMonths?,
}

pub table Problem | message: Str {
  no_joining      | "Enter a joining date, before the year 2100."
  joining_passed  | "The joining date has passed. Enter today or a later day."
  no_minimum      | "Enter each sea time minimum as 0 to 600 whole months, where 0 asks for none."
}

pub fn joining_day(entered: time.Date?, today: RecordedDay) -> RecordedDay fails Problem {
  claim succeeds == (entered is some(date) and today <= time.epoch_day(date) and date.year < 2100)
  claim if succeeds {
    today <= result and entered == time.date_of_epoch_day(result)
  }

  date = entered else fail Problem.no_joining
  if date.day_number() < today { fail Problem.joining_passed }
  recorded_day(date) else fail Problem.no_joining
}

pub fn Request.of(vacancy: Vacancy) -> Request {
  Request {
    ship: vacancy.ship,
    rank: vacancy.rank,
    vessel_type: vacancy.vessel_type,
    joining: date_of(vacancy.joining),
    months: vacancy.months,
    margin: vacancy.margin,
    papers: vacancy.papers,
    similar_types: vacancy.similar_types,
    look_back: vacancy.look_back,
    months_in_rank: vacancy.months_in_rank,
    months_on_type: vacancy.months_on_type,
    months_in_rank_on_type: vacancy.months_in_rank_on_type,
  }
}

// What it asks for, even if the joining date has passed. That's none if it isn't complete.
pub fn Request.asked(self) -> Vacancy? {
  @vacancy(first_recorded_day) catch _ { none }
}

// A minimum that doesn't read is refused, since taking it for 0 would shortlist the wrong people.
pub fn Request.vacancy(self, today: RecordedDay) -> Vacancy fails Problem {
  claim succeeds
    == (@joining is some(date)
      and today <= time.epoch_day(date) <= last_recorded_day
      and @months_in_rank is not none
      and @months_on_type is not none
      and @months_in_rank_on_type is not none)

  // The shortlist answers just what was entered, and no required document is dropped.
  claim if succeeds {
    @joining == time.date_of_epoch_day(result.joining)
      and (result.ship, result.rank, result.vessel_type) == (@ship, @rank, @vessel_type)
      and (result.months, result.margin) == (@months, @margin)
      and (result.similar_types, result.look_back) == (@similar_types, @look_back)
      and @months_in_rank == result.months_in_rank
      and @months_on_type == result.months_on_type
      and @months_in_rank_on_type == result.months_in_rank_on_type
      and every paper: Paper { result.papers.has(paper) == @papers.has(paper) }
  }

  Vacancy {
    ship: @ship,
    rank: @rank,
    vessel_type: @vessel_type,
    joining: joining_day(@joining, today),
    months: @months,
    margin: @margin,
    papers: Paper.all.filter(paper => @papers.has(paper)),
    similar_types: @similar_types,
    look_back: @look_back,
    months_in_rank: @months_in_rank else fail Problem.no_minimum,
    months_on_type: @months_on_type else fail Problem.no_minimum,
    months_in_rank_on_type: @months_in_rank_on_type else fail Problem.no_minimum,
  }
}
