// The trade's ranks and kinds of ship.

pub table Rank    | label: Str        | plural: Str {
  master          | "Master"          | "masters"
  chief_officer   | "Chief Officer"   | "chief officers"
  second_officer  | "Second Officer"  | "second officers"
  third_officer   | "Third Officer"   | "third officers"
  chief_engineer  | "Chief Engineer"  | "chief engineers"
  second_engineer | "Second Engineer" | "second engineers"
  third_engineer  | "Third Engineer"  | "third engineers"
  fourth_engineer | "Fourth Engineer" | "fourth engineers"
  bosun           | "Bosun"           | "bosuns"
  able_seafarer   | "Able Seafarer"   | "able seafarers"
}

pub table VesselType | label: Str        | plural: Str {
  oil_tanker         | "Oil tanker"      | "oil tankers"
  chemical_tanker    | "Chemical tanker" | "chemical tankers"
  gas_carrier        | "Gas carrier"     | "gas carriers"
  bulk_carrier       | "Bulk carrier"    | "bulk carriers"
  container_ship     | "Container ship"  | "container ships"
  car_carrier        | "Car carrier"     | "car carriers"
}
