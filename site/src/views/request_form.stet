// The form for an owner's request. It has no button, since the shortlist follows each change.
import text_search
import widgets/combobox { MultiSelect, Option }
import ../rules/calendar { date_of }
import ../rules/request { Request }
import ../rules/trade { Paper, VesselType }
import ../rules/vacancy { LookBack, SeaMonths, longest_contract, longest_margin }
import ../sample/requests { sample_requests }
import ../state/directory
import ./choices { RankSelect, VesselTypeSelect }
import ./wording

pub view RequestForm(edit request: Request, on.sample: Request) {
  <form aria-label="Owner's request" on.submit={}>
    <Samples request={@request} on.choose={on.sample(value)}/>
    <Job request={edit @request}/>
    <Documents request={edit @request}/>
    <SeaTime request={edit @request}/>
  </form>
}

view Samples(request: Request, on.choose: Request) {
  <div class="samples" role="group" aria-label="Samples">
    <small>"Samples"</small>
    for vacancy in sample_requests(directory.today) key vacancy.ship {
      <button
        type="button"
        class="small"
        aria-pressed={request == Request.of(vacancy)}
        on.click={on.choose(Request.of(vacancy))}
      >
        {vacancy.vessel_type.short}
      </button>
    }
  </div>
}

view Job(edit request: Request) {
  <fieldset>
    <legend>"The berth"</legend>
    <label>"Ship" <input maxlength="60" value={edit @request.ship}/></label>
    <label>
      "Ship type"
      <VesselTypeSelect vessel_type={edit @request.vessel_type}/>
    </label>
    <label class="whole">
      "Rank"
      <RankSelect rank={edit @request.rank}/>
    </label>
    <label>
      "Joining date"
      <input
        type="date"
        min="{date_of(directory.today)}"
        max="2099-12-31"
        required
        value={edit @request.joining}
      />
    </label>
    <label>
      "Contract"
      <select value={edit @request.months}>
        for count in 1..=longest_contract {
          <option value="{count}">{wording.months(count)}</option>
        }
      </select>
    </label>
  </fieldset>
}

view Documents(edit request: Request) {
  <fieldset>
    <legend>"Documents"</legend>
    <Picker
      id="papers"
      label="Required"
      all={Paper.all.map(paper_option)}
      chosen={@request.papers.map(paper_option)}
      on.change={@request.papers = value.filter_map(option => Paper.from_name(option.value))}
    />
    <label class="whole">
      "Margin after the contract"
      <select value={edit @request.margin}>
        <option value="0">"None"</option>
        for count in 1..=longest_margin { <option value="{count}">{wording.months(count)}</option> }
      </select>
    </label>
  </fieldset>
}

view SeaTime(edit request: Request) {
  live other_types = VesselType.all.filter(it => it != @request.vessel_type)

  <fieldset>
    <legend>"Minimum sea time, in months"</legend>
    <div class="whole minimums">
      <Minimum label="In rank" months={edit @request.months_in_rank}/>
      <Minimum label="On type" months={edit @request.months_on_type}/>
      <Minimum label="In rank on type" months={edit @request.months_in_rank_on_type}/>
    </div>
    <Picker
      id="similar-types"
      label="Also counts as the ship's type"
      all={@other_types.map(type_option)}
      chosen={@request.similar_types.filter(it => @other_types.has(it)).map(type_option)}
      on.change={
        @request.similar_types = value.filter_map(option => VesselType.from_name(option.value))
      }
    />
    <label class="whole">
      "Count service from"
      <select value={edit @request.look_back}>
        for choice in LookBack.all { <option value={choice.name}>{choice.label}</option> }
      </select>
    </label>
  </fieldset>
}

view Minimum(label: Str, edit months: SeaMonths?) {
  <label>{label} <input type="number" min="0" max="600" required value={edit @months}/></label>
}

view Picker(id: HtmlName, label: Str, all: [Option], chosen: [Option], on.change: List<Option>) {
  var typed = ""

  <div class="whole picker">
    <label for={id}>{label}</label>
    <MultiSelect
      id={id}
      placeholder="Add…"
      chosen={chosen}
      options={all.filter(option => text_search.contains(option.label, @typed))}
      on.search={@typed = value}
      on.change={on.change(value)}
    />
  </div>
}

fn paper_option(paper: Paper) -> Option { Option { value: paper.name, label: paper.short } }

fn type_option(kind: VesselType) -> Option { Option { value: kind.name, label: kind.label } }
