// The trade's ranks, kinds of ship and documents.

pub table Rank    | label: Str {
  master          | "Master"
  chief_officer   | "Chief Officer"
  second_officer  | "Second Officer"
  third_officer   | "Third Officer"
  chief_engineer  | "Chief Engineer"
  second_engineer | "Second Engineer"
  third_engineer  | "Third Engineer"
  fourth_engineer | "Fourth Engineer"
  bosun           | "Bosun"
  able_seafarer   | "Able Seafarer"
}

pub table VesselType | label: Str        | short: Str {
  oil_tanker         | "Oil tanker"      | "Tanker"
  chemical_tanker    | "Chemical tanker" | "Chemical"
  gas_carrier        | "Gas carrier"     | "Gas"
  bulk_carrier       | "Bulk carrier"    | "Bulker"
  container_ship     | "Container ship"  | "Container"
  car_carrier        | "Car carrier"     | "Cars"
}

// The documents that an owner can ask for. `renewal_days` is the agency's allowance for getting a
// new one, and `term_days` is how long that lasts. Both are made up, though plausible.
pub table Paper   | label: Str                    | short: Str             | renewal_days: Int | term_days: Int {
  passport        | "Passport"                    | "Passport"             | 14                | 3650
  seamans_book    | "Seaman's book"               | "Seaman's book"        | 10                | 3650
  competency      | "Certificate of competency"   | "Competency"           | 30                | 1825
  basic_training  | "Basic safety training"       | "Basic training"       | 7                 | 1825
  medical         | "Medical certificate"         | "Medical"              | 3                 | 730
  oil_tanker      | "Oil tanker endorsement"      | "Oil endorsement"      | 14                | 1825
  chemical_tanker | "Chemical tanker endorsement" | "Chemical endorsement" | 14                | 1825
  gas_tanker      | "Gas tanker endorsement"      | "Gas endorsement"      | 14                | 1825
  us_visa         | "US crew visa"                | "US visa"              | 45                | 1825
}
