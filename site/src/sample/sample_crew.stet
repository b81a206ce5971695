// The made-up directory. It's the same people on every visit, with dates laid out around today.
import random { Rng }
import ../rules/calendar { RecordedDay }
import ../rules/logbook { Service }
import ../rules/seafarer { Seafarer }
import ../rules/trade { Paper, Rank, VesselType }
import ./names { given_names, hometowns, ship_lines, ship_words, surnames }

const seed = 1
const people_in_each_rank = 28

pub fn sample_crew(today: RecordedDay) -> List<Seafarer> {
  var rng = random.new(seed), crew = List<Seafarer>()
  for rank in Rank.all {
    for _ in 0..people_in_each_rank {
      services = career(edit rng, rank, today)
      papers = papers_for(edit rng, services, today)
      id = crew.size + 1
      crew.push(Seafarer {
        id,
        name: name_for(id),
        hometown: pick(edit rng, hometowns),
        rank,
        services,
        papers,
      })
    }
  }

  crew
}

// The two lists' sizes are different primes, so no pair comes round twice.
fn name_for(id: Int) -> Text {
  "{given_names[id * 17 % given_names.size]} {surnames[id * 23 % surnames.size]}"
}

fn pick<T: Copy>(edit rng: Rng, choices: [T]) -> T { choices[rng.below(choices.size)] }

table rank_below(rank: Rank) -> Rank? {
  :master          => :chief_officer
  :chief_officer   => :second_officer
  :second_officer  => :third_officer
  :chief_engineer  => :second_engineer
  :second_engineer => :third_engineer
  :third_engineer  => :fourth_engineer
  :bosun           => :able_seafarer
  :third_officer or :fourth_engineer or :able_seafarer => none
}

// Works backward from the latest contract, through this rank and the one below.
fn career(edit rng: Rng, rank: Rank, today: RecordedDay) -> List<Service> {
  fleet = fleet_for(edit rng)
  ranks = List.filled(rng.between(2, 8), rank)
    + List.filled(rng.between(2, 5), rank_below(rank) else rank)
  var services = List<Service>()
  var signed_off: Int = today
    + if rng.chance(0.3) { rng.between(1, 140) } else { -rng.between(1, 150) }
  for at, held in ranks {
    service = contract(edit rng, held, pick(edit rng, fleet), signed_off)
    services.append(as_filed(edit rng, service, rank_before: ranks.get(at + 1) else held))
    signed_off = service.signed_on - rng.between(80, 160)
  }

  services.reverse()
  for at in 0..services.size { services[at].id = at + 1 }
  services
}

// Most people keep to one kind of ship, with the odd contract on another.
fn fleet_for(edit rng: Rng) -> List<VesselType> {
  match rng.below(10) {
    0..=3 => [:oil_tanker, :oil_tanker, :oil_tanker, :chemical_tanker, :bulk_carrier]
    4 | 5 => [:chemical_tanker, :chemical_tanker, :oil_tanker]
    6 => [:gas_carrier, :gas_carrier, :gas_carrier, :oil_tanker]
    7 => [:container_ship, :container_ship, :car_carrier]
    else => [:bulk_carrier, :bulk_carrier, :container_ship, :car_carrier]
  }
}

fn contract(edit rng: Rng, rank: Rank, vessel_type: VesselType, signed_off: Int) -> Service {
  line = ship_lines[2 * Int(vessel_type) + rng.below(2)]
  prefix = if endorsement_for(vessel_type) is none { "MV" } else { "MT" }
  Service {
    id: 0,
    vessel: "{prefix} {line} {pick(edit rng, ship_words)}",
    vessel_type,
    rank,
    signed_on: signed_off - rng.between(170, 280),
    signed_off,
    leave_days: pick(edit rng, [30, 45, 60, 60, 75]),
  }
}

// The records that a contract left in the files, latest first. Some overlap, as real ones do.
fn as_filed(edit rng: Rng, service: Service, rank_before: Rank) -> List<Service> {
  if rank_before != service.rank and rng.chance(0.4) {
    promoted = service.signed_on + rng.between(40, 120)
    [
      Service { ..service, signed_on: promoted },
      Service { ..service, rank: rank_before, signed_off: promoted, leave_days: 0 },
    ]
  } else if rng.chance(0.07) {
    // The contract was entered again when it was extended.
    again = service.signed_on + rng.between(5, 25)
    [
      Service { ..service, signed_on: again },
      Service { ..service, signed_off: service.signed_off - rng.between(30, 60), leave_days: 0 },
    ]
  } else {
    [service]
  }
}

table endorsement_for(vessel_type: VesselType) -> Paper? {
  :oil_tanker                                      => :oil_tanker
  :chemical_tanker                                 => :chemical_tanker
  :gas_carrier                                     => :gas_tanker
  :bulk_carrier or :container_ship or :car_carrier => none
}

fn papers_for(edit rng: Rng, services: [Service], today: RecordedDay) -> Map<Paper, RecordedDay> {
  var held: List<Paper> = [:passport, :seamans_book, :competency, :basic_training, :medical]
  held.append(services.filter_map(service => endorsement_for(service.vessel_type)))
  if rng.chance(0.9) { held.push(:us_visa) }

  // Nothing runs out during anyone's latest contract.
  soonest = (services.map(service => service.signed_off).max() else today) + 1
  var papers = Map<Paper, RecordedDay>()
  for paper in Paper.all.filter(paper => held.has(paper)) {
    days_left = if rng.chance(0.06) {
      rng.between(-30, 380)
    } else {
      rng.between(370, paper.term_days - 1)
    }

    papers[paper] = max(soonest, today + days_left)
  }

  papers
}
