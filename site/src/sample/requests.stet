// Made-up requests from shipowners, to start from.
import ../rules/calendar { RecordedDay }
import ../rules/trade { Paper }
import ../rules/vacancy { Vacancy }

const everyones_papers: List<Paper> = [
  :passport, :seamans_book, :competency, :basic_training, :medical,
]

pub fn sample_requests(today: RecordedDay) -> List<Vacancy> {
  [tanker(today), bulker(today), container_ship(today)]
}

fn tanker(today: RecordedDay) -> Vacancy {
  Vacancy {
    ship: "MT Luzon Star",
    rank: :second_engineer,
    vessel_type: :oil_tanker,
    joining: today + 21,
    months: 9,
    margin: 3,
    papers: everyones_papers + [:oil_tanker, :us_visa],
    similar_types: [:chemical_tanker],
    look_back: :ten_years,
    months_in_rank: 18,
    months_on_type: 24,
    months_in_rank_on_type: 12,
  }
}

fn bulker(today: RecordedDay) -> Vacancy {
  Vacancy {
    ship: "MV Cape Bolinao",
    rank: :master,
    vessel_type: :bulk_carrier,
    joining: today + 10,
    months: 8,
    margin: 6,
    papers: everyones_papers,
    similar_types: [],
    look_back: :career,
    months_in_rank: 24,
    months_on_type: 12,
    months_in_rank_on_type: 6,
  }
}

fn container_ship(today: RecordedDay) -> Vacancy {
  Vacancy {
    ship: "MV Sulu Express",
    rank: :able_seafarer,
    vessel_type: :container_ship,
    joining: today + 35,
    months: 10,
    margin: 2,
    papers: everyones_papers + [:us_visa],
    similar_types: [:car_carrier, :bulk_carrier],
    look_back: :five_years,
    months_in_rank: 12,
    months_on_type: 6,
    months_in_rank_on_type: 0,
  }
}
