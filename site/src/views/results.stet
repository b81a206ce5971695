// The shortlist for one vacancy.
import avatar { Avatar }
import icons { Icon }
import ../rules/berth { Berth }
import ../rules/calendar { RecordedDay }
import ../rules/judging { as_judged, can_book }
import ../rules/relation { Relation }
import ../rules/seafarer { Seafarer }
import ../rules/shortlist { Candidate, shortlist }
import ../rules/vacancy { Vacancy }
import ../state/directory
import ../state/heading
import ./berth_buttons { BookButton }
import ./copy_button { CopyButton }
import ./file_link { FileLink }
import ./outlook_chart { OutlookChart }
import ./voyage_chart { VoyageChart, VoyageLegend }
import ./wording

pub view Results(vacancy: Vacancy, relation: Relation, children: view(), on.move: RecordedDay) {
  live own_berth = relation.own_berth()
  live found =
    shortlist(directory.crew.map(it => as_judged(it, @own_berth)), vacancy, directory.today)

  <div class="results">
    <header>
      <h1 id={heading.id} tabindex="-1">{wording.title(vacancy)}</h1>
      <CopyButton shortlist={@found} vacancy={vacancy}/>
    </header>
    <KeyDates vacancy={vacancy}/>
    children()
    <OutlookChart vacancy={vacancy} relation={relation} on.move={on.move(value)}/>
    <VoyageLegend/>
    <Group
      id="ready"
      title="Ready to join"
      about="Free on the joining date, with papers that last."
      empty="Nobody is ready as things stand."
      candidates={@found.ready}
      vacancy={vacancy}
      own_berth={@own_berth}
    />
    <Group
      id="after-renewal"
      title="Ready after a renewal"
      about="Free on the joining date, but a document runs out too soon."
      empty="Nobody is waiting on just a renewal."
      candidates={@found.after_renewal}
      vacancy={vacancy}
      own_berth={@own_berth}
    />
    <Group
      id="away"
      title="Aboard, on leave or booked"
      about="Qualified, but not free for this contract."
      empty="Nobody who qualifies is away."
      candidates={@found.away}
      vacancy={vacancy}
      own_berth={@own_berth}
    />
    if not @found.unqualified.is_empty() {
      <RuledOut seafarers={@found.unqualified} vacancy={vacancy} own_berth={@own_berth}/>
    }
  </div>
}

view KeyDates(vacancy: Vacancy) {
  <dl class="key-dates">
    <div><dt>"Joins"</dt><dd>{wording.date(vacancy.joining)}</dd></div>
    <div>
      <dt>"Contract ends"</dt><dd>{wording.date(vacancy.contract_end(vacancy.joining))}</dd>
    </div>
    <div>
      <dt>"Papers must last through"</dt>
      <dd>{wording.date(vacancy.margin_end(vacancy.joining))}</dd>
    </div>
  </dl>
}

view Group(
  id: HtmlName,
  title: Str,
  about: Str,
  empty: Str,
  candidates: [Candidate],
  vacancy: Vacancy,
  own_berth: Berth?,
) {
  <section id={id} class="group">
    <header>
      <h2>"{title} " <span class="count">"{candidates.size}"</span></h2>
      <p>{about}</p>
    </header>
    if candidates.is_empty() {
      <p class="nobody">{empty}</p>
    } else {
      <ol>
        for candidate in candidates key candidate.seafarer.id {
          <CandidateRow candidate={candidate} vacancy={vacancy} own_berth={own_berth}/>
        }
      </ol>
    }
  </section>
}

view CandidateRow(candidate: Candidate, vacancy: Vacancy, own_berth: Berth?) {
  live is_late = candidate.earliest > vacancy.joining

  <li class="candidate">
    <div class="who">
      <Avatar name={candidate.seafarer.name} aria-hidden="true"/>
      <div>
        <h3><FileLink id={candidate.seafarer.id} name={candidate.seafarer.name}/></h3>
        <dl class="tallies">
          for tally in candidate.tallies {
            <div><dt>{tally.measure.label}</dt><dd>{wording.sea_time(tally.served)}</dd></div>
          }
        </dl>
      </div>
    </div>
    <div class="story">
      <VoyageChart candidate={candidate} vacancy={vacancy}/>
      for sentence in wording.story(candidate, vacancy, directory.today, :officer) {
        <p>{sentence}</p>
      }
    </div>
    <div class="earliest">
      <small>"Earliest"</small>
      <strong>
        if candidate.earliest == directory.today {
          "Today"
        } else {
          {wording.near_date(candidate.earliest, directory.today)}
        }
      </strong>
      <span class="badge" class.danger={@is_late} class.success={not @is_late}>
        {wording.slack(candidate.earliest, vacancy.joining)}
      </span>
      if own_berth is some(berth) { <Pick seafarer={candidate.seafarer} berth={berth}/> }
    </div>
  </li>
}

// On a berth's own shortlist, marks the person who has it, or offers it to one who could.
view Pick(seafarer: Seafarer, berth: Berth) {
  if berth.seafarer_id == seafarer.id {
    <b class="pick booked"><Icon name={icons.bookmark_check}/>"Booked"</b>
  } else if berth.seafarer_id is none and can_book(seafarer, berth.vacancy, directory.today) {
    <div class="pick"><BookButton berth={berth} seafarer={seafarer}/></div>
  }
}

view RuledOut(seafarers: [Seafarer], vacancy: Vacancy, own_berth: Berth?) {
  <details id="ruled-out">
    <summary>
      "Ruled out on experience or documents " <span class="count">"{seafarers.size}"</span>
    </summary>
    <ul>
      for seafarer in seafarers {
        <li>
          <FileLink id={seafarer.id} name={seafarer.name}/>
          <span>{wording.shortfalls(seafarer, vacancy, directory.today).join(" · ")}</span>
          if own_berth is some(berth) { <Pick seafarer={seafarer} berth={berth}/> }
        </li>
      }
    </ul>
  </details>
}
