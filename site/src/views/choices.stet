// The selects that more than one form has.
import ../rules/trade { Rank, VesselType }

pub view RankSelect(edit rank: Rank) {
  <select value={edit @rank}>
    for choice in Rank.all { <option value={choice.name}>{choice.label}</option> }
  </select>
}

pub view VesselTypeSelect(edit vessel_type: VesselType) {
  <select value={edit @vessel_type}>
    for choice in VesselType.all { <option value={choice.name}>{choice.label}</option> }
  </select>
}
