// A vacancy is a complete request: a job on a ship, and what the owner asks of whoever takes it.
import ./calendar { Day, RecordedDay, StartDay, is_months_after, months_after }
import ./trade { Paper, Rank, VesselType }

// The Maritime Labour Convention keeps a tour under a year.
pub const longest_contract = 12
pub const longest_margin = 6

pub type ContractMonths = Int where 1 <= it <= longest_contract
pub type MarginMonths = Int where 0 <= it <= longest_margin
pub type SeaMonths = Int where 0 <= it <= 600, "Enter from 0 to 600 months."

// How far back service still counts.
pub table LookBack | label: Str          | years: Int? {
  career           | "The whole career"  | none
  ten_years        | "The last 10 years" | 10
  five_years       | "The last 5 years"  | 5
  three_years      | "The last 3 years"  | 3
}

pub data Vacancy {
  ship: Text,
  rank: Rank,
  vessel_type: VesselType,
  joining: RecordedDay,
  months: ContractMonths,
  // How long the documents have to stay valid once the contract has ended.
  margin: MarginMonths,
  papers: List<Paper>,
  // Time on these counts as time on the ship's own type.
  similar_types: List<VesselType>,
  look_back: LookBack,
  months_in_rank: SeaMonths,
  months_on_type: SeaMonths,
  months_in_rank_on_type: SeaMonths,
}

spec fn Vacancy.counts_time_on(self, kind: VesselType) -> Bool {
  kind == @vessel_type or @similar_types.has(kind)
}

// What the officer can't see or doesn't mean makes no difference: spaces around the ship's name,
// the order in which things were picked, and whether the ship's own type is among its similar ones.
pub fn Vacancy.is_same_as(self, other: Vacancy) -> Bool {
  claim self != other or result

  // They're the same exactly when they name the same ship and ask the same of whoever joins it.
  claim result
    == (@ship.trim() == other.ship.trim()
      and (@rank, @vessel_type, @joining) == (other.rank, other.vessel_type, other.joining)
      and (@months, @margin, @look_back) == (other.months, other.margin, other.look_back)
      and (@months_in_rank, @months_on_type) == (other.months_in_rank, other.months_on_type)
      and @months_in_rank_on_type == other.months_in_rank_on_type
      and (every paper: Paper { @papers.has(paper) == other.papers.has(paper) })
      and every kind: VesselType { @counts_time_on(kind) == other.counts_time_on(kind) })

  @joining == other.joining
    and Vacancy { ..other, ship: @ship, papers: @papers, similar_types: @similar_types } == self
    and @ship.trim() == other.ship.trim()
    and Paper.all.all(it => @papers.has(it) == other.papers.has(it))
    and VesselType.all.all(
      it => it == @vessel_type or @similar_types.has(it) == other.similar_types.has(it)
    )
}

// The day of signing off. Someone who can't join until a later `day` still serves a whole contract,
// while being early changes nothing.
pub fn Vacancy.contract_end(self, day: StartDay) -> Day {
  claim never panics
  claim is_months_after(result, max(day, @joining), @months)

  months_after(max(day, @joining), @months)
}

// The last day on which the documents have to be valid, for someone who can join on `day`.
pub fn Vacancy.margin_end(self, day: StartDay) -> Day {
  claim never panics
  claim is_months_after(result, @contract_end(day), @margin)

  months_after(@contract_end(day), @margin)
}
